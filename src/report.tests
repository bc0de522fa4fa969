// Worked examples. The folder read_back/ tries jobs of every shape.
import ./kernel { FakeKernel, Kernel }
import ./samples { from_pipe, open, process, snapshot, to_pipe }
import ./targets
import ./wiring { Access, Descriptor, Kind }

// Nothing can be found out about readers' positions here. file_notes.tests tries those.
with Kernel = FakeKernel {}

fn text_of(processes: [Process]) -> Text {
  wiring_of(snapshot(processes), [processes[0].pid]).text.trim_end()
}

test "a chain comes out as a command line" {
  terminal = open(:write_only, :terminal, "/dev/pts/3")
  null = open(:write_only, :null, "/dev/null")
  log = open(:append, :file, "/my log")
  expect text_of([
    process(10, "tr a b", [(0, open(:read_only, :file, "/raw")), (1, to_pipe(1)), (2, null)]),
    process(11, "grep *", [(0, from_pipe(1)), (1, to_pipe(2)), (2, log)]),
    process(12, "uniq", [(0, from_pipe(2)), (1, to_pipe(3)), (2, to_pipe(3))]),
    process(13, "tee /copy", [
      (0, from_pipe(3)),
      (1, terminal),
      (2, terminal),
      (3, open(:write_only, :file, "/copy")),
    ]),
  ]) == """
    tr a b </raw 2>/dev/null |    # pid 10
      grep '*' 2>>'/my log' |     # pid 11
      uniq 2>&1 |                 # pid 12
      tee /copy >/dev/pts/3 2>&1  # pid 13
    # /dev/null discards what's written to it
    # /dev/pts/3 is a terminal
    # pid 13 also writes to /copy (file) on fd 3
    """
}

test "a stream that's closed or goes the unusual way says so" {
  expect text_of([process(10, "a", [])]) == "a <&- >&- 2>&-  # pid 10"
  expect text_of([
    process(10, "a", [
      (0, open(:write_only, :file, "/x")),
      (1, open(:read_only, :file, "/y")),
      (2, open(:read_write, :file, "/z")),
    ]),
  ]) == "a 0>/x 1</y 2<>/z  # pid 10"
}

test "hidden processes matter to a job that has pipes or includes them" {
  hidden = Process { ..process(20, "sudo", []), state: :hidden }
  expect text_of([process(10, "a", []), hidden]) == "a <&- >&- 2>&-  # pid 10"
  piped = snapshot([process(10, "a", [(1, to_pipe(1))]), hidden])
  expect wiring_of(piped, [10]).text.ends_with(
    "\n# 1 process on this machine couldn't be examined, so a pipe, socket or terminal may have ends that weren't found.\n"
  )
  expect wiring_of(piped, [10]).is_complete
  expect not wiring_of(piped, [10, 20]).is_complete
}

test "a note lists a drawing's processes that see other mounts, by rising pid" {
  expect text_of([
    Process { ..process(11, "a", [(1, to_pipe(1))]), has_other_mounts: true },
    Process { ..process(9, "b", [(0, from_pipe(1)), (1, to_pipe(2))]), has_other_mounts: true },
    process(10, "c", [(0, from_pipe(2))]),
    Process { ..process(12, "unrelated", []), has_other_mounts: true },
  ]) == """
    a <&- 2>&- |  # pid 11
      b 2>&- |    # pid 9
      c >&- 2>&-  # pid 10

    # Paths are as seen by pid 9, pid 11, and may name other files for you. Try /proc/PID/fd/NUMBER.
    """
}

test "following a script's stream follows that of each descendant" {
  all = snapshot([
    process(10, "sh", [(2, open(:append, :file, "/log"))]),
    process(11, "a", [(2, to_pipe(1))], parent: 10),
    process(12, "b", [(0, from_pipe(1)), (2, to_pipe(2))], parent: 10),
    process(13, "c", [(2, to_pipe(3))], parent: 10),
    process(14, "d", [(0, from_pipe(3))], parent: 13),
    Process { ..process(15, "e", [], parent: 10), state: :exited },
    process(16, "unrelated", []),
  ])

  expect destinations_of(all, [10], 2).text.trim_end() == """
    stderr of sh (pid 10) appends to /log (file)

    stderr of a (pid 11) writes to pipe 1, and can end up in:
      pipe 2 (open-ended: no reader found)
        via b (pid 12), whose stderr writes to it

    stderr of b (pid 12) writes to pipe 2 (open-ended: no reader found)

    stderr of c (pid 13) writes to pipe 3, and no way out was found from there

    stderr of d (pid 14) is closed

    stderr of e (pid 15) is gone: it has exited

    # Only what's open now is listed, so a file that's opened for each write may be missing.
    """
}

test "a stream is followed on only if it's an input or a pipe, whatever it's open on" {
  number = each(0..=3)
  stream = open(each(Access.all), each(Kind.all), "/it", 9)
  all = snapshot([
    process(10, "a", [(4, to_pipe(1)), (5, open(:append, :file, "/near", 1)), (number, stream)]),
    process(11, "b", [(0, from_pipe(1)), (1, open(:append, :file, "/far", 2))]),
    process(12, "c", [
      (0, Descriptor { ..stream, access: :read_only }),
      (1, open(:append, :file, "/reader", 3)),
    ]),
  ])

  is_pipe = stream.target.kind is :pipe | :named_pipe
  is_output = number is 1 | 2 and stream.access.writes
  text = destinations_of(all, [10], number).text
  if is_output and not is_pipe {
    is_untraced = stream.target.kind is :socket | :pty_master
    remark: Str? = if is_untraced { "its far end isn't traced" } else { none }
    expect text
      == "{wiring.stream_name(number)} of a (pid 10) {stream.access.verb} "
        + "{targets.name(stream, remark)}\n"
  } else {
    expect text.contains("/near") == (stream.access.reads and not is_output)
    expect text.contains("/far") == (stream.access.reads and not is_output)
    expect text.contains("/reader") == (is_pipe and stream.access.writes)
  }
}

test "a hidden process's stream is unknown, and the report is incomplete" {
  hidden = snapshot([Process { ..process(10, "a", []), state: :hidden }])
  expect destinations_of(hidden, [10], 2)
    == Report { text: "stderr of a (pid 10) is unknown: permission denied\n", is_complete: false }
}
