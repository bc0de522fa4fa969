import ./samples { from_pipe, open, process, snapshot, socket, to_file, to_pipe }
import ./wiring { Process }

// Each destination's name and route, for a stream of the first process.
fn followed(processes: [Process], number: Int) -> List<(Text, List<Int>)> {
  all = snapshot(processes)
  found = exits(all, Pipes.of(all), FarEnds.of(all), processes[0].pid, number, across: false)
  found.map(exit => (exit.descriptor.target.name, exit.route))
}

test "a stream reaches every output of every reader, by the shortest route" {
  processes = [
    process(10, "a", [(0, from_pipe(9)), (1, to_file("/a", 1)), (2, to_pipe(1))]),
    process(11, "tee", [
      (0, from_pipe(1)),
      (1, to_pipe(2)),
      (3, to_pipe(3)),
      (4, to_file("/copy", 2)),
    ]),
    process(12, "b", [(0, from_pipe(2)), (1, to_pipe(3)), (2, to_pipe(4))]),
    process(13, "c", [
      (0, from_pipe(3)),
      (1, to_file("/c", 3)),
      (3, open(:read_only, :file, "/in", 4)),
    ]),
    process(14, "beside", [(1, to_pipe(3)), (2, to_file("/beside", 5))]),
  ]

  expect followed(processes, 2) == [("/copy", [11]), ("pipe:[4]", [11, 12]), ("/c", [11, 13])]
  expect followed(processes, 0).map(each => each.0) == ["/a", "/copy", "pipe:[4]", "/c"]
  expect followed(processes, 1).is_empty()
}

test "a loop leads back to the first process's other outputs" {
  expect followed(
    [
      process(10, "a", [(0, from_pipe(2)), (1, to_pipe(1)), (2, to_file("/a", 1))]),
      process(11, "b", [(0, from_pipe(1)), (1, to_pipe(2))]),
    ],
    1,
  ) == [("/a", [11, 10])]
}

test "a descriptor that couldn't be examined may be a way out" {
  expect followed([process(10, "a", [(0, from_pipe(1)), (1, Descriptor.unknown())])], 0)
    == [("", [10])]
}

test "a socket that's on every standard stream leads into its holder only as stdin" {
  socket = open(:read_write, :socket, "socket:[1]")
  server = process(10, "a", [(0, socket), (1, socket), (2, socket), (3, to_file("/log", 1))])
  expect followed([server], 0) == [("socket:[1]", [10]), ("/log", [10])]
  expect followed([server], each(1, 2)).is_empty()
}

test "outputs that can't be told apart by their identities are all listed" {
  output = each(Descriptor.unknown(), open(:read_write, :kernel_object, "anon_inode:[eventfd]"))
  processes = [
    process(10, "a", [(0, from_pipe(1)), (1, to_pipe(2)), (2, output)]),
    process(11, "b", [(0, from_pipe(2)), (1, output)]),
  ]

  expect followed(processes, 0).map(exit => exit.1) == [[10], [10, 11]]
}

fn followed_across(processes: [Process]) -> List<(Text, List<Int>)> {
  all = snapshot(processes)
  found = exits(all, Pipes.of(all), FarEnds.of(all), processes[0].pid, 1, across: true)
  files = found.filter(exit => exit.descriptor.target.kind is :file)
  files.map(exit => (exit.descriptor.target.name, exit.route))
}

test "plain destinations keep their order and their routes, and new ones follow, nearest first" {
  expect followed_across([
    process(10, "a", [(1, to_pipe(1))]),
    process(11, "b", [(0, from_pipe(1)), (1, to_pipe(2)), (2, socket(71, 72))]),
    process(12, "c", [(0, from_pipe(2)), (1, to_pipe(3)), (2, socket(73, 74))]),
    process(13, "d", [(0, from_pipe(3)), (1, to_file("/plain", 1))]),
    process(20, "e", [
      (0, socket(72, 71)),
      (1, to_pipe(4)),
      (2, to_file("/plain", 1)),
      (3, to_file("/near", 2)),
    ]),
    process(21, "f", [(0, from_pipe(4)), (1, to_pipe(5))]),
    process(22, "g", [(0, from_pipe(5)), (1, to_file("/far", 3)), (2, to_file("/either", 4))]),
    process(30, "h", [(0, socket(74, 73)), (1, to_file("/either", 4))]),
  ])
    == [
      ("/plain", [11, 12, 13]),
      ("/near", [11, 20]),
      ("/either", [11, 12, 30]),
      ("/far", [11, 20, 21, 22]),
    ]
}

test "a process that pipes reach may cross, even if a crossing got to it sooner" {
  expect followed_across([
    process(10, "a", [(1, to_pipe(1))]),
    process(11, "b", [(0, from_pipe(1)), (1, socket(71, 72)), (2, to_pipe(2))]),
    process(12, "c", [(0, from_pipe(2)), (1, to_pipe(3))]),
    process(13, "d", [(0, from_pipe(3)), (1, socket(73, 74)), (3, socket(72, 71))]),
    process(14, "e", [(0, socket(74, 73)), (1, to_file("/log", 1))]),
  ]) == [("/log", [11, 12, 13, 14])]
}
