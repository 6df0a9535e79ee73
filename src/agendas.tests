test "tasks come in order of time, and then in the order that they were scheduled" (
  times: List<u8>,
) {
  var agenda = Agenda(), scheduled = List<(Int, Task)>()
  for junction, time in times {
    task = Task.notice_closure(junction, 0)
    agenda.schedule(time, task)
    scheduled.push((Int(time), task))
  }

  for (time, task) in scheduled.sorted_by(pair => pair.0) {
    expect agenda.next() == task
    expect agenda.now == time
  }

  expect agenda.next() is none
}
