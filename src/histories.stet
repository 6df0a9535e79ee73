// A tally of what the signs have done, which only the proofs keep.
part of networks

pub spec data History {
  closures_seen: Int = 0,
  searches: List<Search> = [],
  raised: List<Junction> = [],  // has a junction once for each time that its sign rose

  // The signs that have seen a closure since they last started a search.
  shaken: SpecSet<Junction> = SpecSet<Junction>(),
}

// The history once a sign has handled an event, and stands at this height.
pub spec fn History.after(self, event: Event, reason: Reason?, height: Height) -> History {
  is_closure = event is :closed(_)
  shaken = if is_closure { @shaken.with_key(height.junction) } else { @shaken }
  History {
    closures_seen: @closures_seen + Int(is_closure),
    searches: if reason == :start_search { @searches + [height.search] } else { @searches },
    raised: if reason is none { @raised } else { @raised + [height.junction] },
    shaken: if reason == :start_search { shaken.without(height.junction) } else { shaken },
  }
}
