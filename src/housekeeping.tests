import ./samples { from_pipe, open, pipe, process, snapshot, to_pipe }

test "housekeeping is dropped, but not a pipe that leads anywhere else" {
  events = open(:read_write, :kernel_object, "anon_inode:[eventfd]")
  kept = without_housekeeping(snapshot([
    process(10, "a", [(0, events), (3, events), (4, from_pipe(1)), (5, to_pipe(1))]),
    process(11, "b", [(1, to_pipe(2)), (3, from_pipe(2)), (4, to_pipe(3))]),
    process(12, "c", [(3, from_pipe(4)), (4, to_pipe(4))]),
    process(13, "d", [(3, pipe(:read_write, 4))]),
  ]))

  expect kept.map((_, each) => each.descriptors.keys()) == [[0], [1, 3, 4], [3, 4], [3]]
}
