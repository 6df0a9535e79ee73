test "tasks come in order of time, and then in the order that they were scheduled" (
  times: List<u8>,
) {
  var agenda = Agenda(), scheduled = List<(Int, Task)>()
  for junction, time in times {
    task = Task.notice_closure(junction, 0)
    agenda.schedule(time, task)
    scheduled.push((Int(time), task))
  }

  for (time, task) in scheduled.sorted_by(pair => pair.0) {
    expect agenda.next() == task
    expect agenda.now == time
  }

  expect agenda.next() is none
}

test "the clock stops at a deadline, once that tick's tasks have come" {
  var agenda = Agenda()
  agenda.schedule(7, :notice_closure(0, 1))
  agenda.schedule(5, :notice_closure(3, 4))

  expect agenda.next(deadline: 5) == :notice_closure(3, 4)
  for deadline in [5, 6] {
    expect agenda.next(deadline) is none and agenda.now == deadline
  }

  expect agenda.next() == :notice_closure(0, 1)
  expect agenda.next(deadline: 9) is none and agenda.now == 9
}
