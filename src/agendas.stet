// What a simulation has yet to do, and its clock.
import ./heights { Height, Junction }
import ./signs { Event }
import ./studies { Closure }

pub type Task =
  | close(Closure)
  | notice_closure(junction: Junction, neighbor: Junction)
  | deliver(from: Junction, to: Junction, Event)
  | repeat(Height, to: Junction)
  | end_hold(Junction, until: Int)

// Tasks that are due at the same time run in the order that they were scheduled, except that holds
// end after all the others, and in the map's order. So a hold's order is its junction, and every
// other task's is negative.
data Scheduled { time: Int, order: Int, task: Task }

fn is_earlier(a: Scheduled, b: Scheduled) -> Bool { (a.time, a.order) < (b.time, b.order) }

pub type Agenda {
  pub readonly now: Int = 0,
  waiting: Heap<Scheduled> = Heap(),
  next_order: Int = Int.min_value(),
}
  claim is_heap(@waiting.items(), is_earlier)
  claim every scheduled in @waiting.items() { scheduled.time >= @now }

pub spec fn Agenda.has(self, task: Task) -> Bool {
  opaque

  any scheduled in @waiting.items() { scheduled.task == task }
}

// How many times this task is waiting to be done at this time.
pub spec fn Agenda.due(self, time: Int, task: Task) -> Int {
  opaque

  claim result >= 0

  @waiting.items().count(scheduled => scheduled.time == time and scheduled.task == task)
}

pub fn Agenda.new() -> Agenda {
  claim result.now == 0 and every task: Task { not result.has(task) }
  claim every time: Int {
    every task: Task { result.due(time, task) == 0 }
  }

  Agenda {}
}

pub fn Agenda.schedule(edit self, time: Int, task: Task) {
  proved require time >= @now
  claim @now == old @now
  claim every other: Task { @has(other) == (other == task or (old self).has(other)) }
  claim every at: Int {
    every other: Task {
      @due(at, other) == (old self).due(at, other) + Int(at == time and other == task)
    }
  }

  order: Int = if task is :end_hold(junction, _) { junction } else { @next_order }
  @waiting.push(Scheduled { time, order, task }, is_earlier)
  @next_order += 1
}

// Removes the earliest task, and moves the clock on to its time.
pub fn Agenda.next(edit self) -> Task? {
  // Time never runs backward, and no task is made up or lost.
  claim @now >= old @now
  claim every task: Task { (old self).has(task) == (result == task or @has(task)) }
  claim if result is none {
    every task: Task { not @has(task) }
  }

  // Each task comes out once for each time that it went in, and just when it's due.
  claim every time: Int {
    every task: Task {
      (old self).due(time, task) == @due(time, task) + Int(time == @now and result == task)
    }
  }

  earliest = try @waiting.pop(is_earlier)
  @now = earliest.time
  earliest.task
}
