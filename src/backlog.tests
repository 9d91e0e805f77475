// Returns the jobs that go into a queue that has this much room.
fn handed_out(edit backlog: Backlog<Int>, room: Int) -> List<Int> {
  var taken = List<Int>()
  backlog.hand_out((_, job) => {
    if taken.size == room { return false }
    taken.push(job)
    true
  })

  taken
}

test "labs take turns, however little room comes free at a time" {
  var backlog = Backlog<Int>(), order = List<Int>()
  for job in [10, 11, 12, 13, 20, 21, 30] { backlog.add("lab {job / 10}", job) }

  room = each(1..9)
  while not backlog.is_empty() { order += handed_out(edit backlog, room) }
  expect order == [10, 20, 30, 11, 21, 12, 13]
}

test "a lab that's refused doesn't hold up the others" {
  var backlog = Backlog<Int>()
  for job in [10, 11, 20, 21] { backlog.add("lab {job / 10}", job) }
  backlog.hand_out((lab, _) => lab == "lab 2")
  expect handed_out(edit backlog, 9) == [10, 11]
}
