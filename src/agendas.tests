test "tasks come in order of time, and then in the order that they were scheduled" (
  times: List<u8>,
) {
  var agenda = Agenda(), scheduled = List<(Int, Task)>()
  for junction, time in times {
    task = Task.notice_closure(junction, 0)
    agenda.schedule(time, task)
    scheduled.push((Int(time), task))
  }

  for (time, task) in scheduled.sorted_by(pair => pair.0) {
    expect agenda.next() == task
    expect agenda.now == time
  }

  expect agenda.next() is none
}

test "holds end after their tick's other tasks, and in the map's order" {
  var agenda = Agenda()
  agenda.schedule(6, :notice_closure(0, 1))
  agenda.schedule_end_of_hold(5, 2)
  agenda.schedule_end_of_hold(5, 1)
  agenda.schedule(5, :notice_closure(3, 4))

  expect agenda.next() == :notice_closure(3, 4)
  expect agenda.next() == :end_hold(1, 5)
  expect agenda.next() == :end_hold(2, 5)
  expect agenda.next() == :notice_closure(0, 1)
}

test "the end of a sign's hold replaces its last one, and no other sign's" {
  var agenda = Agenda()
  agenda.schedule_end_of_hold(5, 1)
  agenda.schedule_end_of_hold(5, 2)
  agenda.schedule_end_of_hold(7, 1)

  expect agenda.next() == :end_hold(2, 5)
  expect agenda.next() == :end_hold(1, 7)
  expect agenda.next() is none
}
