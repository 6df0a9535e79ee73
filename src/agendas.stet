// What a simulation has yet to do, and its clock.
import ./heights { Height, Junction }
import ./signs { Event }
import ./studies { Closure }

pub type Task =
  | close(Closure)
  | notice_closure(junction: Junction, neighbor: Junction)
  | deliver(from: Junction, to: Junction, Event)
  | repeat(Height, to: Junction)

// Tasks that are due at the same time run in the order that they were scheduled.
data Scheduled { time: Int, order: Int, task: Task }

fn is_earlier(a: Scheduled, b: Scheduled) -> Bool { (a.time, a.order) < (b.time, b.order) }

pub type Agenda {
  pub readonly now: Int = 0,
  waiting: Heap<Scheduled> = Heap(),
  next_order: Int = 0,
}
  claim is_heap(@waiting.items(), is_earlier)
  claim every scheduled in @waiting.items() { scheduled.time >= @now }

pub spec fn Agenda.has(self, task: Task) -> Bool {
  opaque

  any scheduled in @waiting.items() { scheduled.task == task }
}

// How many times this task is waiting to be done at this time.
pub spec fn Agenda.due(self, time: Int, task: Task) -> Int {
  opaque

  claim result >= 0

  @waiting.items().count(scheduled => scheduled.time == time and scheduled.task == task)
}

pub fn Agenda.new() -> Agenda {
  claim result.now == 0 and every task: Task { not result.has(task) }
  claim every time: Int {
    every task: Task { result.due(time, task) == 0 }
  }

  Agenda {}
}

pub fn Agenda.schedule(edit self, time: Int, task: Task) {
  proved require time >= @now
  claim @now == old @now
  claim every other: Task { @has(other) == (other == task or (old self).has(other)) }
  claim every at: Int {
    every other: Task {
      @due(at, other) == (old self).due(at, other) + Int(at == time and other == task)
    }
  }

  @waiting.push(Scheduled { time, order: @next_order, task }, is_earlier)
  @next_order += 1
}

pub fn Agenda.is_empty(self) -> Bool {
  claim if result {
    every task: Task { not @has(task) }
  }

  @waiting.is_empty()
}

// Removes the earliest task, and moves the clock on to its time. If there's a deadline, and no task
// is due by then, it moves the clock on to the deadline instead. As a call, this made a run of many
// repeats about 4% slower.
pub inline fn Agenda.next(edit self, deadline: Int? = none) -> Task? {
  proved require not (deadline is some(time) and time < @now)

  // Time never runs backward, and no task is made up or lost.
  claim @now >= old @now
  claim every task: Task { (old self).has(task) == (result == task or @has(task)) }
  claim if result is none and deadline is none {
    every task: Task { not @has(task) }
  }

  // The clock stops at the deadline, until all that's due by then has come out.
  claim if deadline is some(limit) {
    @now <= limit
      and if result is none {
        @now == limit and every time: Int {
          every task: Task { time > limit or @due(time, task) == 0 }
        }
      }
  }

  // Each task comes out once for each time that it went in, and just when it's due.
  claim every time: Int {
    every task: Task {
      (old self).due(time, task) == @due(time, task) + Int(time == @now and result == task)
    }
  }

  if deadline is some(limit) and not (@waiting.peek() is some(first) and first.time <= limit) {
    @now = limit
    return none
  }

  earliest = try @waiting.pop(is_earlier)
  @now = earliest.time
  earliest.task
}
