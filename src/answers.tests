import ./report
import ./samples {
  appending, from_pipe, master, open, process, snapshot, socket, terminal, to_pipe,
}
import ./wiring { Opening, Process }

fn followed(processes: [Process], number: Int) -> Text {
  all = snapshot(processes)
  report.destinations_of(all, all.keys(), number).text.trim_end()
}

// The pids in each answer, with its head first.
fn groups(processes: [Process], number: Int, across: Bool = false) -> List<List<Int>> {
  all = snapshot(processes)
  found = gather(Follower(all, number, across), all.keys(), _ => {})
  found.map(answer => [answer.head] + answer.listed)
}

fn with_errors_on(streams: [Descriptor]) -> List<Process> {
  List.filled_by(streams.size, at => process(10 + at, "a", [(2, streams[at])]))
}

test "a place is known by what it is, and not by its name" {
  streams = [appending("/log", 1), appending("/log", 2), appending("/link", 1)]
  expect groups(with_errors_on(streams), 2) == [[10, 12], [11]]
}

test "what couldn't be examined, and kernel objects, are never taken for one place" {
  stream = each(Descriptor.unknown(), open(:read_write, :kernel_object, "anon_inode:[eventfd]"))
  expect groups(with_errors_on([stream, stream]), 2) == [[10], [11]]
}

test "streams on /dev/tty share an answer only if they're known to be one opening" {
  var tty = open(:write_only, :terminal, "/dev/tty")
  tty.target.is_gateway = true
  openings: List<Opening> = [
    :numbered(0),
    :numbered(1),
    :numbered(0),
    :unknown,
    :unknown,
    :irrelevant,
    :irrelevant,
  ]
  streams = openings.map(opening => Descriptor { ..tty, opening })
  expect groups(with_errors_on(streams), 2) == [[10, 12], [11], [13], [14], [15], [16]]
}

test "masters share an answer only if they have one terminal" {
  streams = [master(0), master(1), master(0, devpts: 2), master(0)]
  expect groups(with_errors_on(streams), 2) == [[10, 13], [11], [12]]
}

test "readers of one input don't share an answer that would leave out an output" {
  input = (0, open(:read_only, :file, "/in", 9))
  expect followed(
    [
      process(10, "a", [input, (1, appending("/x", 1))]),
      process(11, "b", [input, (1, appending("/y", 2))]),
      process(12, "c -n", [input, (1, appending("/x", 1))]),
      process(13, "d", [input, (2, appending("/y", 2))]),
    ],
    0,
  ) == """
    stdin of a (pid 10) reads /in (file), and can end up in:
      /x (file)
        via a (pid 10), whose stdout appends to it
    The same goes for:
      c -n (pid 12)

    stdin of b (pid 11) reads /in (file), and can end up in:
      /y (file)
        via b (pid 11), whose stdout appends to it
    The same goes for:
      d (pid 13)

    # Only what's open now is listed, so a file that's opened for each write may be missing.
    """
}

test "readers share an answer just if they have the same places, opened alike, in any order" {
  input = (0, from_pipe(1))
  (x, y, z) = (appending("/x", 1), appending("/y", 2), appending("/z", 3))
  expect groups(
    [
      process(10, "a", [input, (1, x)]),
      process(11, "b", [input, (1, x), (2, y)]),
      process(12, "c", [input, (1, y), (2, z)]),
      process(13, "d", [input, (1, x), (2, z)]),
      process(14, "e", [input, (1, z)]),
      process(15, "f", [input]),
      process(16, "g", [input, (1, y), (2, x), (3, y)]),
      process(17, "h", [input, (1, Descriptor { ..x, access: :write_only })]),
      process(18, "i", [input]),
    ],
    0,
  ) == [[10], [11, 16], [12], [13], [14], [15, 18], [17]]
}

test "a holder whose terminal isn't matched neither hides nor gains what others reach across it" {
  matched = terminal(:write_only, 3)
  unmatched = Descriptor { ..matched, target: wiring.Target { ..matched.target, pty: none } }
  recorder = process(20, "script", [(3, master(3)), (4, appending("/session", 7))])
  (first, second) = each((unmatched, matched), (matched, unmatched))
  processes = with_errors_on([first, second, first, second]) + [recorder]
  expect groups(processes, 2) == [[10, 11, 12, 13], [20]]
  expect groups(processes, 2, across: true) == [[10, 12], [11, 13], [20]]
}

test "a listed process and its own route count for the closing notes" {
  input = (0, open(:read_only, :null, "/dev/null"))
  log = (1, appending("/log", 1))
  all = snapshot([
    process(10, "a", [input, log]),
    Process { ..process(11, "b", [input, (1, to_pipe(1))]), has_other_mounts: true },
    Process { ..process(12, "c", [(0, from_pipe(1)), log]), has_other_mounts: true },
    Process { ..process(20, "sudo", []), state: :hidden },
  ])

  expect report.destinations_of(all, [10, 11], 0).text.trim_end() == """
    stdin of a (pid 10) reads /dev/null (empty), and can end up in:
      /log (file)
        via a (pid 10), whose stdout appends to it
    The same goes for:
      b (pid 11)

    # Only what's open now is listed, so a file that's opened for each write may be missing.
    # Paths are as seen by pid 11, pid 12, and may name other files for you. Try /proc/PID/fd/NUMBER.
    # 1 process on this machine couldn't be examined, so a pipe, socket or terminal may have ends that weren't found.
    """
}
