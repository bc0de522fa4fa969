import ./samples { from_pipe, open, process, snapshot, to_pipe }

// Each group's process IDs, with a minus sign for those that are outside the job.
fn grouped(processes: [Process], named: [Int]) -> List<List<Int>> {
  all = snapshot(processes)
  groups(all, Pipes.of(all), named).map(group => group.map(part => if part.is_outside {
    -part.process.pid
  } else {
    part.process.pid
  }))
}

test "any stage leads to the whole chain, in the order that data flows" {
  processes = [
    process(10, "last", [(0, from_pipe(2))]),
    process(11, "first", [(1, to_pipe(1))]),
    process(12, "middle", [(0, from_pipe(1)), (1, to_pipe(2))]),
    process(13, "unrelated", [(1, to_pipe(3))]),
  ]

  expect grouped(processes, [each(10, 11, 12)]) == [[11, 12, 10]]
}

test "a script leads to its descendants, but sharing a file connects nothing" {
  log = open(:append, :file, "/log")
  processes = [
    process(10, "sh", [(2, log)]),
    process(11, "a", [(1, to_pipe(1)), (2, log)], parent: 10),
    process(12, "b", [(0, from_pipe(1))], parent: 10),
    process(13, "grandchild", [], parent: 12),
    process(14, "unrelated", [(2, log)]),
  ]

  expect grouped(processes, [10]) == [[10], [11, 12], [13]]
}

test "a supervisor and its other jobs stay outside, with just the ends that they share" {
  processes = [
    process(10, "supervisor", [(3, from_pipe(1)), (4, from_pipe(2))]),
    process(11, "ours", [(2, to_pipe(1))], parent: 10),
    process(12, "same log", [(2, to_pipe(1))], parent: 10),
    process(13, "other log", [(2, to_pipe(2))], parent: 10),
  ]

  expect grouped(processes, [11]) == [[11, -12, -10]]
}

test "loops of pipes or of parents end" {
  processes = [
    process(10, "a", [(0, from_pipe(2)), (1, to_pipe(1))], parent: 11),
    process(11, "b", [(0, from_pipe(1)), (1, to_pipe(2))], parent: 10),
  ]

  expect grouped(processes, [10]) == [[11, 10]]
}
