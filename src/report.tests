import ./samples { from_pipe, open, process, snapshot, to_pipe }

fn text_of(processes: [Process]) -> Text {
  wiring_of(snapshot(processes), [processes[0].pid]).text.trim_end()
}

test "a chain comes out as a command line" {
  terminal = open(:write_only, :terminal, "/dev/pts/3")
  null = open(:write_only, :null, "/dev/null")
  log = open(:append, :file, "/my log")
  expect text_of([
    process(10, "tr a b", [(0, open(:read_only, :file, "/raw")), (1, to_pipe(1)), (2, null)]),
    process(11, "grep *", [(0, from_pipe(1)), (1, to_pipe(2)), (2, log)]),
    process(12, "uniq", [(0, from_pipe(2)), (1, to_pipe(3)), (2, to_pipe(3))]),
    process(13, "tee /copy", [
      (0, from_pipe(3)),
      (1, terminal),
      (2, terminal),
      (3, open(:write_only, :file, "/copy")),
    ]),
  ]) == """
    tr a b </raw 2>/dev/null |    # pid 10
      grep '*' 2>>'/my log' |     # pid 11
      uniq 2>&1 |                 # pid 12
      tee /copy >/dev/pts/3 2>&1  # pid 13
    # /dev/null discards what's written to it
    # /dev/pts/3 is a terminal
    # pid 13 also writes to /copy (file) on fd 3
    """
}

test "a stream that's closed or goes the unusual way says so" {
  expect text_of([process(10, "a", [])]) == "a <&- >&- 2>&-  # pid 10"
  expect text_of([
    process(10, "a", [
      (0, open(:write_only, :file, "/x")),
      (1, open(:read_only, :file, "/y")),
      (2, open(:read_write, :file, "/z")),
    ]),
  ]) == "a 0>/x 1</y 2<>/z  # pid 10"
}

test "hidden processes matter only to a job that has pipes or includes them" {
  hidden = Process { ..process(20, "sudo", []), state: :hidden }
  expect text_of([process(10, "a", []), hidden]) == "a <&- >&- 2>&-  # pid 10"
  piped = snapshot([process(10, "a", [(1, to_pipe(1))]), hidden])
  expect wiring_of(piped, [10]).text.ends_with(
    "\n# 1 process on this machine couldn't be examined, so a pipe may have ends that weren't found.\n"
  )
  expect wiring_of(piped, [10]).is_complete
  expect not wiring_of(piped, [10, 20]).is_complete
}
