// What a simulation has yet to do, and its clock.
import ./heights { Height, Junction }
import ./signs { Event }
import ./studies { Closure }

pub type Task =
  | close(Closure)
  | notice_closure(junction: Junction, neighbor: Junction)
  | deliver(from: Junction, to: Junction, Event)
  | repeat(Height, to: Junction)

// Tasks that are due at the same time run in the order that they were scheduled.
data Scheduled { time: Int, order: Int, task: Task }

fn is_earlier(a: Scheduled, b: Scheduled) -> Bool { (a.time, a.order) < (b.time, b.order) }

pub type Agenda {
  pub readonly now: Int = 0,
  waiting: Heap<Scheduled> = Heap(),
  scheduled_count: Int = 0,
}
  claim is_heap(@waiting.items(), is_earlier)
  claim every scheduled in @waiting.items() { scheduled.time >= @now }

pub spec fn Agenda.has(self, task: Task) -> Bool {
  opaque

  any scheduled in @waiting.items() { scheduled.task == task }
}

pub fn Agenda.new() -> Agenda {
  claim result.now == 0 and every task: Task { not result.has(task) }

  Agenda {}
}

pub fn Agenda.schedule(edit self, time: Int, task: Task) {
  proved require time >= @now
  claim @now == old @now
  claim every other: Task { @has(other) == (other == task or (old self).has(other)) }

  @waiting.push(Scheduled { time, order: @scheduled_count, task }, is_earlier)
  @scheduled_count += 1
}

// Removes the earliest task, and moves the clock on to its time.
pub fn Agenda.next(edit self) -> Task? {
  // Time never runs backward, and no task is made up or lost.
  claim @now >= old @now
  claim every task: Task { (old self).has(task) == (result == task or @has(task)) }
  claim if result is none {
    every task: Task { not @has(task) }
  }

  earliest = try @waiting.pop(is_earlier)
  @now = earliest.time
  earliest.task
}
