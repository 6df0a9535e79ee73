// What a simulation has yet to do, and its clock.
import sorted { SortedMap }
import ./heights { Height, Junction }
import ./signs { Event }
import ./studies { Closure }

pub type Task =
  | close(Closure)
  | notice_closure(junction: Junction, neighbor: Junction)
  | deliver(from: Junction, to: Junction, Event)
  | repeat(Height, to: Junction)
  | end_hold(Junction, until: Int)

// Tasks that are due at the same time run in the order that they were scheduled, except that holds
// end after all the others, and in the map's order.
data Scheduled { time: Int, order: Int, task: Task }

fn is_earlier(a: Scheduled, b: Scheduled) -> Bool { (a.time, a.order) < (b.time, b.order) }

pub type Agenda {
  pub readonly now: Int = 0,
  waiting: Heap<Scheduled> = Heap(),
  next_order: Int = 0,

  // The ends of holds are kept apart, so that each sign has at most one, however often it turns.
  end_times: Map<Junction, Int> = Map(),
  ends: SortedMap<(Int, Junction), ()> = SortedMap.new(),
}
  claim is_heap(@waiting.items(), is_earlier)
  claim every scheduled in @waiting.items() {
    scheduled.time >= @now and scheduled.task is not :end_hold(_, _)
  }

  claim @ends.is_valid()
  claim every junction, time in @end_times { time >= @now and @ends.has((time, junction)) }
  claim every entry in @ends.entries() { @end_times.get(entry.key.1) == entry.key.0 }

pub spec fn Agenda.has(self, task: Task) -> Bool {
  opaque

  if task is :end_hold(junction, until) { return @end_times.get(junction) == until }
  any scheduled in @waiting.items() { scheduled.task == task }
}

// How many times this task is waiting to be done at this time.
pub spec fn Agenda.due(self, time: Int, task: Task) -> Int {
  opaque

  claim result >= 0

  if task is :end_hold(junction, until) {
    return Int(time == until and @end_times.get(junction) == until)
  }

  @waiting.items().count(scheduled => scheduled.time == time and scheduled.task == task)
}

pub fn Agenda.new() -> Agenda {
  claim result.now == 0 and every task: Task { not result.has(task) }
  claim every time: Int {
    every task: Task { result.due(time, task) == 0 }
  }

  Agenda {}
}

pub fn Agenda.schedule(edit self, time: Int, task: Task) {
  proved require time >= @now and task is not :end_hold(_, _)
  claim @now == old @now
  claim every other: Task { @has(other) == (other == task or (old self).has(other)) }
  claim every at: Int {
    every other: Task {
      @due(at, other) == (old self).due(at, other) + Int(at == time and other == task)
    }
  }

  @waiting.push(Scheduled { time, order: @next_order, task }, is_earlier)
  @next_order += 1
}

// This replaces the end of any earlier hold of that sign's.
pub fn Agenda.schedule_end_of_hold(edit self, time: Int, junction: Junction) {
  proved require time >= @now
  claim @now == old @now
  claim every task: Task {
    @has(task)
      == if task is :end_hold(sign, until) and sign == junction {
        until == time
      } else {
        (old self).has(task)
      }
  }

  claim every at: Int {
    every task: Task {
      @due(at, task)
        == if task is :end_hold(sign, until) and sign == junction {
          Int(until == time and at == time)
        } else {
          (old self).due(at, task)
        }
    }
  }

  if @end_times.put(junction, time) is some(former) { _ = @ends.remove((former, junction)) }
  _ = @ends.put((time, junction), ())
}

// Removes the earliest task, and moves the clock on to its time. As a call, this made a run of many
// repeats about 4% slower.
pub inline fn Agenda.next(edit self) -> Task? {
  // Time never runs backward, and no task is made up or lost.
  claim @now >= old @now
  claim every task: Task { (old self).has(task) == (result == task or @has(task)) }
  claim if result is none {
    every task: Task { not @has(task) }
  }

  // Each task comes out once for each time that it went in, and just when it's due.
  claim every time: Int {
    every task: Task {
      (old self).due(time, task) == @due(time, task) + Int(time == @now and result == task)
    }
  }

  if @ends.first()?.key is some((time, junction))
      and not (@waiting.peek() is some(other) and other.time <= time) {
    _ = @ends.pop_first()
    _ = @end_times.swap_remove(junction)
    @now = time
    return :end_hold(junction, time)
  }

  earliest = try @waiting.pop(is_earlier)
  @now = earliest.time
  earliest.task
}
