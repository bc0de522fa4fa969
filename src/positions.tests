import ./kernel { Answer, Order }
import ./report
import ./samples { from_pipe, open, process, snapshot, to_pipe }
import ./wiring { Access, Kind }

// Kinds of file, as the kernel describes them. Two openings of one that isn't one place can lead to
// different places.
table Node | mode: u32 | major: u32 | minor: u32 | is_one_place: Bool {
  file     | 0o100644  | 0          | 0          | true
  disk     | 0o060660  | 8          | 0          | true
  tunnel   | 0o020666  | 10         | 200        | false
  tty      | 0o020666  | 5          | 0          | false
  tty0     | 0o020620  | 4          | 0          | false
  ptmx     | 0o020666  | 5          | 2          | false
}

// Descriptors with the same opening here come from one call of open.
data Held { descriptor: Descriptor, opening: Int, node: Node = :file }

// Time is counted in calls to the kernel.
type Tick = Int where 0 <= it <= 60
type Pid = Int where 10 <= it < 40
type Event = elsewhere(from: Tick, until: Tick) | exits(Tick)

// Knows each descriptor's opening, and how that changes. It won't compare the descriptors of
// process 99.
type TrackingKernel { held: Map<(Int, Int), Held>, events: List<(Int, Event)>, now: Int = 0 }

fn TrackingKernel.current(self, pid: Int, number: Int) -> Held? {
  var held = copy @held[(pid, number)]
  for (_, event) in @events.filter(each => each.0 == pid) {
    match event {
      :exits(at) => if at <= @now { return none }
      :elsewhere(from, until) => if from <= @now <= until {
        held = Held { descriptor: open(:write_only, :file, "/elsewhere", 99), opening: -1 }
      }
    }
  }

  held
}

table flags_for(access: Access) -> Str {
  :read_only   => "0"
  :write_only  => "1"
  :append      => "2001"
  :read_write  => "2"
  :read_append => "2002"
  :neither     => "3"
  :unknown     => ""
}

TrackingKernel is Kernel {
  fn look(edit self, pid: i32, number: i32) -> Answer {
    @now += 1
    held = @current(pid, number) else return :closed
    Descriptor { access, target, .. } = held.descriptor
    :seen(
      kernel.sighting(
        target.name,
        held.node.mode,
        flags_for(access),
        held.node.major,
        held.node.minor,
        target.identity.device,
        target.identity.inode,
      )
    )
  }

  fn compare_openings(edit self, pid: i32, number: i32, other_pid: i32, other: i32) -> Order {
    @now += 1
    if pid == 99 or other_pid == 99 { return :unknown }
    a = @current(pid, number)?.opening else return :unknown
    b = @current(other_pid, other)?.opening else return :unknown
    if a == b { :same } else if a < b { :before } else { :after }
  }

  forward mount_namespace, connections
}

fn holders_of(held: Map<(Int, Int), Held>) -> Snapshot {
  var all = snapshot(held.keys().map(key => process(key.0, "a", [])))
  for (pid, number), each in held { all[pid].descriptors[number] = each.descriptor }
  all
}

// The processes that hold these descriptors, with the positions that are found for them.
fn positioned(held: Map<(Int, Int), Held>, events: List<(Int, Event)> = []) -> List<Process> {
  var all = holders_of(held)
  with Kernel = TrackingKernel { held, events } { find(edit all) }
  all.values()
}

// The same for stderrs alone. Processes in the same ten share what they have open.
fn writing(streams: [(Int, Descriptor)], events: List<(Int, Event)> = []) -> List<Process> {
  held = Map.of(streams, ((pid, descriptor)) => ((pid, 2), Held { descriptor, opening: pid / 10 }))
  positioned(held, events)
}

fn said_of_writers(processes: [Process]) -> List<Text> {
  worded(writer_notes(processes), processes)
}

const overwriting = "/log was opened more than once, so its writers can overwrite each other."
const unsure = "It's unknown what shares an opening of /log with stderr of pid 99."

test "streams from one opening share a number" {
  log = open(:write_only, :file, "/log")
  appended = open(:append, :file, "/log")
  found = writing([(10, log), (20, log), (11, log), (99, log), (30, appended)])
  expect found.map(each => each.descriptors[2].position)
    == [:numbered(0), :numbered(1), :numbered(0), :unknown, :irrelevant]
}

test "a note says whether the writers of a file overwrite each other, if that's known" {
  log = open(:write_only, :file, "/log")
  appended = open(:append, :file, "/log")
  expect said_of_writers(writing([(10, log), (20, each(log, appended))])) == [overwriting]
  expect said_of_writers(writing([(10, log), (11, log)]))
    == ["/log was opened once for all these streams, so they don't overwrite each other."]
  expect said_of_writers(writing([(10, appended), (20, appended)])).is_empty()
  expect said_of_writers(writing([(10, log), (99, log)])) == [unsure]
  expect said_of_writers(writing([(10, log), (11, log), (99, log)]))
    == ["One opening of /log is shared by stderr of pid 10, stderr of pid 11.", unsure]
}

test "writers that are known to overwrite each other are warned of, even beside an unknown one" {
  log = open(:write_only, :file, "/log")
  expect said_of_writers(writing([(10, log), (20, log), (99, log)])) == [overwriting, unsure]
}

test "streams get the same position just if they write in place through one opening" (
  streams: List<(Pid, Bool, Access)>,
) {
  found = writing(
    streams.map(
      ((pid, is_log, access)) => (Int(pid), open(access, :file, "/it", if is_log { 1 } else { 2 }))
    )
  )
  for a in found {
    first = a.descriptors[2]
    expect (first.position is :numbered(_)) == (first.access is :write_only | :read_write)
    for b in found {
      second = b.descriptors[2]
      if first.target == second.target
          and first.position is :numbered(m)
          and second.position is :numbered(n) {
        expect (m == n) == (a.pid / 10 == b.pid / 10)
      }
    }
  }
}

test "whatever streams do during the look, a position is true or unknown, and a steady one is known" (
  pids: [Pid; 3],
  changes: [(Bool, Event); 2],
) {
  events = changes.map(((is_first, event)) => (Int(pids[if is_first { 0 } else { 1 }]), event))
  found = writing(pids.map(pid => (Int(pid), open(:write_only, :file, "/log"))), events)
  for a in found {
    :numbered(m) = a.descriptors[2].position else {
      expect events.any(each => each.0 == a.pid)
      continue
    }

    for b in found {
      if b.descriptors[2].position is :numbered(n) { expect (m == n) == (a.pid / 10 == b.pid / 10) }
    }
  }
}

test "a stream that has since been reopened on the same file in another mode has no position" {
  log = Held { descriptor: open(:write_only, :file, "/log"), opening: 0 }
  var held = Map.of_pairs([((10, 1), log), ((10, 2), log)])
  var all = holders_of(held)
  held[(10, 1)] = Held { descriptor: open(:append, :file, "/log"), opening: 1 }
  with Kernel = TrackingKernel { held, events: [] } { find(edit all) }
  expect all[10].descriptors.map((_, stream) => stream.position) == [:unknown, :numbered(0)]
}

// The ways in which generated jobs have their log open.
table Call        | access: Access {
  first           | :write_only
  second          | :write_only
  both_ways       | :read_write
  appending       | :append
  appending_again | :read_append
  reading         | :read_only
}

type Worker = Int where 10 <= it <= 12
type Number = Int where 0 <= it <= 4

fn notes_on(holders: Map<(Int, Int), Call>) -> List<Text> {
  var held = Map<(Int, Int), Held>()
  for key, call in holders {
    held[key] = Held { descriptor: open(call.access, :file, "/log"), opening: Int(call) }
  }

  said_of_writers(positioned(held))
}

test "I'm warned just if a standard stream's file can be overwritten, through any descriptor" (
  drawn: List<(Worker, Number, Call)>,
) {
  holders = Map.of(drawn, ((pid, number, call)) => ((Int(pid), Int(number)), call))
  writers = holders.filter((_, call) => call.access.writes)
  calls = Set.of(writers.values())
  can_overwrite = calls.size > 1 and calls.any(call => call is :first | :second | :both_ways)
  said = notes_on(holders)
  expect said.has(overwriting) == (can_overwrite and writers.any((key, _) => key.1 <= 2))
  if can_overwrite {
    expect not said.any(note => note.contains("don't overwrite"))
  }
}

// What a reader of the notes concludes about whether two writers share an opening.
fn concluded(said: [Text], a: (Int, Int), b: (Int, Int)) -> Bool? {
  both = [a, b].map(((pid, number)) => "{wiring.stream_name(number)} of pid {pid}")
  if said.any(note => note.contains("unknown") and both.any(name => note.contains(name))) {
    return none
  }

  if said.any(note => both.all(name => note.contains(name))) { return true }
  not said.has(overwriting)
}

test "the notes say which writers share an opening, or that it's unknown" (
  drawn: List<(Worker?, Number, Call)>,
) {
  entries =
    drawn.map(((pid, number, call)) => ((pid.map(id => Int(id)) else 99, Int(number)), call))
  holders = Map.of_pairs(entries.sorted_by(entry => entry.0))
  said = notes_on(holders)
  if not holders.any((key, call) => key.1 <= 2 and call.access.writes) {
    expect said.is_empty()
    return
  }

  in_place = holders.filter((_, call) => call is :first | :second | :both_ways)
  for a, first in in_place {
    for b, second in in_place {
      if a == b { continue }
      if a.0 == 99 or b.0 == 99 {
        expect concluded(said, a, b) is none
      } else {
        expect concluded(said, a, b) == (first == second)
      }
    }
  }
}

test "two openings of any kind of file are never shown as one, if that matters" {
  node = each(Node.all)
  opened = open(each(:write_only, :read_write, :append), :file, "/it")
  first = Held { descriptor: opened, opening: 0, node }
  seen = with Kernel = TrackingKernel { held: Map.of_pairs([((10, 1), first)]), events: [] } {
    descriptors.examine(10, 1) else panic("it's open")
  }

  is_shared = each(true, false)
  all = snapshot(positioned(Map.of_pairs([
    ((10, 0), Held { descriptor: open(:read_only, :file, "/in", 2), opening: 2 }),
    ((10, 1), Held { descriptor: seen, opening: 0, node }),
    ((10, 2), Held { descriptor: seen, opening: if is_shared { 0 } else { 1 }, node }),
  ])))

  // No shell can open a pseudo-terminal's master again.
  are_alike = is_shared or (node is :file and opened.access is :append)
  expect report.wiring_of(all, [10]).text.contains("2>&1") == (are_alike and node is not :ptmx)
  if not is_shared and not node.is_one_place {
    expect report.destinations_of(all, [10], 0).text.count("/it") == 2
  }
}

// How often the kernel is asked about a log with a writer for each of these openings.
fn calls_for(openings: [Int]) -> Int {
  descriptor = open(:write_only, :file, "/log")
  var held = Map<(Int, Int), Held>()
  for at, opening in openings { held[(100 + at, 2)] = Held { descriptor, opening } }
  var all = holders_of(held)
  with Kernel = TrackingKernel { held, events: [] } {
    find(edit all)
    Kernel.now
  }
}

test "twice as many writers of a log take little more than twice as many calls" {
  sharers = each(1, 2, 5, 200)
  step = each(1, -1, 77)
  openings = List.filled_by(200, at => (at / sharers * step).floor_mod(211))
  expect calls_for(openings) < calls_for(openings[..100]) * 5 / 2
}

// The openings that generated jobs take their input from. The deleted file had the list's name.
table Source | access: Access | kind: Kind | inode: u64 {
  first      | :read_only     | :file      | 1
  second     | :read_only     | :file      | 1
  both_ways  | :read_write    | :file      | 1
  appending  | :read_append   | :file      | 1
  writing    | :write_only    | :file      | 1
  deleted    | :read_only     | :file      | 2
  disk       | :read_only     | :device    | 3
}

fn Source.held(self) -> Held {
  var descriptor = open(@access, @kind, "/list", @inode)
  descriptor.target.is_deleted = self is :deleted
  Held { descriptor, opening: Int(self), node: if self is :disk { :disk } else { :file } }
}

// The drawing of all these holders but process 13.
fn drawing(held: Map<(Int, Int), Held>, events: List<(Int, Event)> = []) -> Text {
  all = snapshot(positioned(held))
  with Kernel = TrackingKernel { held, events } {
    report.wiring_of(all, all.keys().filter(pid => pid != 13)).text
  }
}

fn closing_notes(text: Str) -> List<Text> {
  notes = text.lines().filter_map(line => line.strip_prefix("# "))
  notes.filter(note => note.contains("position") or note.contains("open")).map(note => copy note)
}

fn spelled_out(streams: [(Int, Int)]) -> Text {
  streams.map(((pid, number)) => "{wiring.stream_name(number)} of pid {pid}").join(", ")
}

fn one_position(streams: [(Int, Int)], name: Str = "/list") -> Text {
  "One position in {name} is shared by {spelled_out(streams)}, so what one reads, the others miss."
}

fn has_stdin_and_a_stranger(streams: [(Int, Int)]) -> Bool {
  streams.any(stdin => stdin.1 == 0 and streams.any(other => other.0 != stdin.0))
}

type Reader = Int where 10 <= it <= 13

test "I'm told just which drawn readers share a position with a stdin, or that it's unknown" (
  holdings: List<(Reader?, Number, Source)>,
) {
  entries =
    holdings.map(((pid, number, source)) => ((pid.map(id => Int(id)) else 99, Int(number)), source))
  holders = Map.of_pairs(entries.sorted_by(entry => entry.0))
  held = Map.of_pairs(holders.map((key, source) => (key, source.held())))
  readers = holders.filter((key, source) => key.0 != 13 and source is not :writing | :disk)

  var expected = said_of_writers(positioned(held).filter(each => each.pid != 13))
  for source in Set.of(readers.values()) {
    name = expected_name(held, source.held().descriptor.target)
    sharers = readers.filter((key, each) => each == source and key.0 != 99).keys()
    if has_stdin_and_a_stranger(sharers) { expected.push(one_position(sharers, name)) }

    of_file = readers.filter((_, each) => each.inode == source.inode).keys()
    unknown = of_file.filter(key => key.0 == 99)
    if has_stdin_and_a_stranger(of_file) and not unknown.is_empty() {
      expected.push_unique(
        "It's unknown what shares an opening of {name} with {spelled_out(unknown)}."
      )
    }
  }

  expect closing_notes(drawing(held)).sorted() == expected.sorted()
}

test "whatever inputs do during the look, false sharing is never noted, and true sharing isn't missed" (
  is_shared: Bool,
  events: [Event; 2],
) {
  second = if is_shared { Source.first } else { Source.second }
  held = Map.of_pairs([((10, 0), Source.first.held()), ((11, 0), second.held())])
  said = closing_notes(drawing(held, [(10, events[0]), (11, events[1])]))
  if said.any(note => note.starts_with("It's unknown what shares an opening of /list with stdin")) {
    expect said.size == 1
  } else {
    expect said == if is_shared { [one_position([(10, 0), (11, 0)])] } else { [] }
  }
}

test "readers are listed in the order drawn, and stay a command line whatever is found" {
  list = Source.first.held()
  first = each(11, 99)
  held = Map.of_pairs([
    ((10, 0), Held { descriptor: from_pipe(1), opening: -2 }),
    ((10, 3), list),
    ((first, 0), list),
    ((first, 1), Held { descriptor: to_pipe(1), opening: -3 }),
  ])

  note = if first == 11 {
    one_position([(11, 0), (10, 3)])
  } else {
    "It's unknown what shares an opening of /list with fd 3 of pid 10."
  }

  expect drawing(held).trim_end() == """
    a </list 2>&- |  # pid {first}
      a >&- 2>&-     # pid 10
    # pid 10 also reads /list (file) on fd 3

    # {note}
    """
}

test "readers cost no calls to the kernel unless they're drawn together" {
  held = Map.of([10, 11, 12], pid => ((pid, 0), Source.first.held()))
  var all = holders_of(held)
  with Kernel = TrackingKernel { held, events: [] } {
    find(edit all)
    _ = report.wiring_of(all, [10])
    _ = report.destinations_of(all, [10, 11, 12], 0)
    expect Kernel.now == 0
  }
}

test "a file's name can't add a line to the note on its readers" {
  list = Held { descriptor: open(:read_only, :file, "/a\n# b"), opening: 0 }
  held = Map.of([10, 11], pid => ((pid, 0), list))
  expect drawing(held).contains(`# One position in $'/a\n# b' is shared by`)
}

// Each generated file can be opened by any of these names, and can have lost any of them.
type Link = list | keep | spare
type Inode = u64 where 1 <= it <= 3

// What a note has to say in place of this name.
fn expected_name(held: Map<(Int, Int), Held>, target: wiring.Target) -> Text {
  if not target.is_deleted { return target.name }
  targets = held.map((key, each) => (key, each.descriptor.target)).sorted_by(each => each.0)
  drawn = targets.filter(((key, each)) => key.0 != 13 and each.identity == target.identity)
  if drawn.first_where(each => not each.1.is_deleted) is some(living) { return living.1.name }
  "{drawn[0].1.name} (deleted, on {spelled_out([drawn[0].0])})"
}

test "deleting names changes only what the notes call a file, and none hides that it's deleted" (
  holdings: List<(Reader?, Number, Source, Link)>,
  kept: Set<(Inode, Link)>,
) {
  // This pipe has process 12 drawn before 10.
  var held = Map.of_pairs([
    ((10, 5), Held { descriptor: from_pipe(1), opening: -2 }),
    ((12, 5), Held { descriptor: to_pipe(1), opening: -3 }),
  ])

  // The same job, but with nothing deleted, and with no name that two files have.
  var plain = copy held
  for (pid, number, source, link) in holdings {
    key = (pid.map(id => Int(id)) else 99, Int(number))
    held[key] = source.held().named("/{link.name}", not kept.has((source.inode, link)))
    plain[key] = source.held().named("/{source.inode}/{link.name}", is_deleted: false)
  }

  var expected = closing_notes(drawing(plain)).join("\n")
  for key, each in plain.filter((key, _) => key.0 != 13) {
    name = expected_name(held, held[key].descriptor.target)
    expected = expected.replace(each.descriptor.target.name, name)
  }

  expect closing_notes(drawing(held)).join("\n") == expected
}

test "notes that gave a file two names both still appear when they come to give it one" {
  held = Map.of_pairs([
    ((10, 0), Source.both_ways.held().named("/my log", is_deleted: true)),
    ((99, 0), Source.both_ways.held().named("/my copy", is_deleted: true)),
  ])

  note = "It's unknown what shares an opening of '/my log' (deleted, on stdin of pid 10) "
    + "with stdin of pid 99."
  expect closing_notes(drawing(held)) == [note, note]
}

fn Held.named(take self, name: Str, is_deleted: Bool) -> Held {
  @descriptor.target.name = name
  @descriptor.target.is_deleted = is_deleted
  self
}
