import ./kernel { FakeKernel, sighting }
import ./report
import ./samples { process, snapshot }

fn access_for(flags: Str) -> Access { interpret(sighting("/a", 0o100644, flags), 1).access }

test "flags give the direction and the append mode" {
  expect access_for("0100000") == :read_only
  expect access_for("0102000") == :read_only
  expect access_for("0100001") == :write_only
  expect access_for("02102001") == :append
  expect access_for("0100002") == :read_write
  expect access_for("0102002") == :read_append
  expect access_for("010000000") == :neither
  expect access_for("nonsense") == :unknown
}

test "a target's kind comes from its type and device numbers, and not from its name" {
  expect kind_of(sighting("pipe:[77]", 0o010600)) == :pipe
  expect kind_of(sighting("/tmp/pipe:[77]", 0o100600)) == :file
  expect kind_of(sighting("/tmp/queue", 0o010600)) == :named_pipe
  expect kind_of(sighting("socket:[77]", 0o140777)) == :socket
  expect kind_of(sighting("anon_inode:[eventfd]", each(0o600, 0o100600))) == :kernel_object
  expect kind_of(sighting("/dev/null", 0o100644)) == :file
  expect kind_of(sighting("/jail/void", 0o020666, major: 1, minor: 3)) == :null
  expect kind_of(sighting("/dev/pts/4", 0o020620, major: 136, minor: 4)) == :terminal
  expect kind_of(sighting("/dev/ptmx", 0o020666, major: 5, minor: 2)) == :pty_master
  expect kind_of(sighting("/dev/tty", 0o020666, major: each(4, 5, 188), minor: 0)) == :terminal
  expect kind_of(sighting("/dev/ram3", 0o060660, major: 1, minor: 3)) == :device
  expect kind_of(sighting("/tmp", 0o040777)) == :folder
}

test "a pseudo-terminal is known by its devpts and its number, from either side" {
  terminal = sighting("/dev/pts/300", 0o020620, major: 136, minor: 300)
  expect pty_of(terminal) == Pty { devpts: 8, number: 300 }
  expect pty_of(Sighting { ..terminal, is_deleted: true }) is none
  expect pty_of(sighting("/dev/tty", 0o020666, major: each(4, 5), minor: 0)) is none

  var master = sighting("/dev/ptmx", 0o020666, major: 5, minor: 2)
  master.devpts = 9
  master.info.extend("tty-index:\t30")  // as if it were cut short
  expect pty_of(master) is none
  master.info.extend("0\n")
  expect pty_of(master) == Pty { devpts: 9, number: 300 }
  expect pty_of(Sighting { ..master, devpts: none }) is none
}

test "a terminal that's open both ways goes the way of its stream" {
  terminal = sighting("/dev/pts/4", 0o020620, "02", major: 136, minor: 4)
  expect [0, 1, 2, 3].map(number => interpret(terminal, number).access)
    == [:read_only, :write_only, :write_only, :read_write]
}

test "a terminal keeps its append mode, and nothing else changes its direction" {
  terminal = sighting("/dev/pts/4", 0o020620, "02002", major: 136, minor: 4)
  expect [0, 1, 2, 3].map(number => interpret(terminal, number).access)
    == [:read_only, :append, :append, :read_append]

  opened = each(Access.all)
  kind = each(Kind.all)
  if kind is not :terminal | :null or opened is not :read_write | :read_append {
    expect [0, 1, 2].all(number => as_used(opened, kind, number) == opened)
  }
}

// By null(4), those are the character devices 1,3 and 1,5.
test "a stream is called discarded just if it writes to a device that throws its bytes away" {
  minor = u32(each(1..=11))
  is_character = each(true, false)
  flags = each("00", "01", "02", "02001", "02002")
  device =
    sighting("/it", if is_character { 0o020666 } else { 0o060666 }, flags, major: 1, minor: minor)
  for number in 0..=3 {
    stream = interpret(device, number)
    is_discarded = is_character and minor is 3 | 5 and stream.access.writes
    all = snapshot([process(10, "a", [(number, stream)])])
    expect report.wiring_of(all, [10]).text.contains("discard") == is_discarded
    expect report.destinations_of(all, [10], number).text.contains("discard") == is_discarded
  }
}

test "only a deleted file loses the kernel's mark" {
  marked = sighting("/a (deleted)", 0o100644)
  expect interpret(marked, 1).target.name == "/a (deleted)"
  expect interpret(Sighting { ..marked, is_deleted: true }, 1).target.name == "/a"
}

test "a kernel that gives no inode or mount in fdinfo is believed" {
  old_style = Sighting {
    ..sighting("/a", 0o100644),
    info: concat(["flags:\t01\n"]),
    handle_info: [],
  }

  with Kernel = FakeKernel { answers: [:seen(old_style)] } {
    expect examine(9, 1)?.access == :write_only
  }
}

test "a descriptor that's reopened during a look is looked at again, and never guessed" {
  steady = sighting("/a", 0o100644, "01")
  torn = Sighting { ..steady, info: concat(["flags:\t02001\nmnt_id:\t3\nino:\t78\n"]) }
  with Kernel = FakeKernel { answers: [:seen(torn), :seen(steady)] } {
    expect examine(9, 1)?.access == :write_only
  }

  with Kernel = FakeKernel { answers: [each(:seen(torn), :failed)] } {
    expect examine(9, 1) == Descriptor.unknown()
  }
}

test "closed isn't confused with denied" with Kernel = FakeKernel { answers: [:closed, :denied] } {
  expect examine(9, 1) is none
  expect examine(9, 1) fails Denied {}
}
