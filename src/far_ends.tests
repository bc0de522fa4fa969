import ./report
import ./samples { master, open, process, snapshot, socket, terminal }
import ./wiring { Process }

// What's said of the far end of the first process's stderr.
fn said(processes: [Process]) -> Text? {
  FarEnds.of(snapshot(processes)).remark(processes[0].descriptors[2])
}

fn sleep_on(stderr: Descriptor) -> Process { process(42, "sleep 30", [(2, stderr)]) }

test "a far end is named, but doesn't join the job or the note on paths" {
  cat = process(43, "cat", [(0, socket(72, 71)), (1, open(:append, :file, "/job/errors"))])
  all = snapshot([sleep_on(socket(71, 72)), Process { ..cat, has_other_mounts: true }])
  expect report.wiring_of(all, [42]).text.trim_end() == """
    ┌ sleep 30  (pid 42)
    │ stdin  is closed
    │ stdout is closed
    └ stderr reads and writes socket 71 (far end: cat pid 43)
    """
  expect report.destinations_of(all, [42], 2).text
    == "stderr of sleep 30 (pid 42) reads and writes socket 71 (far end: cat pid 43)\n"
}

test "a socket on a high descriptor has its far end named below a command line" {
  all = snapshot([
    process(42, "a", [(3, socket(71, 72))]),
    process(40, "time x", [(each(0..=3), socket(72, 71))]),
  ])

  expect report.wiring_of(all, [42]).text.trim_end() == """
    a <&- >&- 2>&-  # pid 42
    # pid 42 also reads and writes socket 71 (far end: 'time' pid 40) on fd 3
    """
}

fn said_of_cats(pids: [Int]) -> Text? {
  cats = pids.map(pid => process(pid, "cat", [(0, socket(72, 71)), (3, socket(72, 71))]))
  said([sleep_on(socket(71, 72))] + cats)
}

test "holders come once each and by rising pid, and after three they're counted" {
  expect said_of_cats([]) == "open-ended: no far end found"
  expect said_of_cats([100, 9]) == "far end: cat pid 9, cat pid 100"
  three = "far end: cat pid 43, cat pid 44, cat pid 45"
  expect said_of_cats([45, 43, 44]) == three
  expect said_of_cats([46, 45, 44, 43]) == "{three} and 1 more"
  expect said_of_cats([43, 44, 45, 46, 47]) == "{three} and 2 more"
}

test "only the peer itself is a far end" {
  bystander = each(
    socket(71, 72),  // the same end
    socket(73, 72),  // another client of the peer
    socket(74, 71),  // one that sends to this socket
    open(:read_write, :file, "/same-inode", 72),
    Descriptor { ..socket(72, 71), access: :neither },  // as another redraw holds it for a moment
  )

  expect said([sleep_on(socket(71, 72)), process(43, "cat", [(0, bystander)])])
    == "open-ended: no far end found"
}

test "a socket that isn't connected can be a far end, but has none" {
  server = process(40, "syslogd", [(2, socket(72, none))])
  client = sleep_on(socket(71, 72))
  expect said([client, server]) == "far end: syslogd pid 40"
  expect said([server, client]) == "its far end isn't traced"
}

test "a process that holds both ends is its own far end" {
  expect said([process(42, "a", [(2, socket(71, 72)), (3, socket(72, 71))])]) == "far end: a pid 42"
}

test "a terminal and its master are each other's far ends, and a chain stays a command line" {
  screen = terminal(:write_only, 3)
  all = snapshot([
    process(40, "script", [(3, master(3))]),
    process(41, "other", [(3, master(4)), (4, master(3, devpts: 2))]),
    process(42, "sleep 30", [(0, terminal(:read_only, 3)), (1, screen), (2, screen)], parent: 40),
  ])

  expect report.wiring_of(all, [42]).text.trim_end() == """
    sleep 30 </dev/pts/3 >/dev/pts/3 2>&1  # pid 42
    # /dev/pts/3 is a terminal, far end: script pid 40
    """
  expect report.destinations_of(all, [42], 2).text
    == "stderr of sleep 30 (pid 42) writes to /dev/pts/3 (terminal, far end: script pid 40)\n"
  expect report.wiring_of(all, [40]).text
    .contains("/dev/ptmx (pseudo-terminal master, far end: sleep pid 42) on fd 3")
}

test "a terminal or a master whose far end isn't found isn't called open-ended" {
  expect said([sleep_on(terminal(:write_only, 3))]) is none
  expect said([sleep_on(master(3))]) == "its far end isn't traced"
}

test "hidden processes are noted just if an open-ended socket is shown" {
  peer: u64? = each(72, 74, none)
  all = snapshot([
    process(42, "a", [
      (0, open(:read_only, :null, "/dev/null")),
      (1, open(:append, :file, "/log")),
      (3, socket(71, peer)),
    ]),
    process(43, "b", [(0, socket(72, 71))]),
    Process { ..process(44, "sudo", []), state: :hidden },
  ])

  note = "couldn't be examined"
  for shown in [report.wiring_of(all, [42]), report.destinations_of(all, [42], each(0, 3))] {
    expect shown.text.contains(note) == (peer == 74)
    expect shown.is_complete
  }

  expect not report.destinations_of(all, [42], 1).text.contains(note)
}
