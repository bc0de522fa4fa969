import ./kernel { Kernel }
import ./openings { Event, Held, TrackingKernel, holders_of, surveyed, writing }
import ./report
import ./samples { from_pipe, open, snapshot, to_pipe }
import ./wiring { Access, Kind }

fn said_of_writers(processes: [Process]) -> List<Text> {
  worded(writer_notes(processes), processes)
}

const overwriting = "/log was opened more than once, so its writers can overwrite each other."
const unsure = "It's unknown what shares an opening of /log with stderr of pid 99."

test "a note says whether the writers of a file overwrite each other, if that's known" {
  log = open(:write_only, :file, "/log")
  appended = open(:append, :file, "/log")
  expect said_of_writers(writing([(10, log), (20, each(log, appended))])) == [overwriting]
  expect said_of_writers(writing([(10, log), (11, log)]))
    == ["/log was opened once for all these streams, so they don't overwrite each other."]
  expect said_of_writers(writing([(10, appended), (20, appended)])).is_empty()
  expect said_of_writers(writing([(10, log), (99, log)])) == [unsure]
  expect said_of_writers(writing([(10, log), (11, log), (99, log)]))
    == ["One opening of /log is shared by stderr of pid 10, stderr of pid 11.", unsure]
}

test "writers that are known to overwrite each other are warned of, even beside an unknown one" {
  log = open(:write_only, :file, "/log")
  expect said_of_writers(writing([(10, log), (20, log), (99, log)])) == [overwriting, unsure]
}

// The ways in which generated jobs have their log open.
table Call        | access: Access {
  first           | :write_only
  second          | :write_only
  both_ways       | :read_write
  appending       | :append
  appending_again | :read_append
  reading         | :read_only
}

type Worker = Int where 10 <= it <= 12
type Number = Int where 0 <= it <= 4

fn notes_on(holders: Map<(Int, Int), Call>) -> List<Text> {
  var held = Map<(Int, Int), Held>()
  for key, call in holders {
    held[key] = Held { descriptor: open(call.access, :file, "/log"), opening: Int(call) }
  }

  said_of_writers(surveyed(held))
}

test "I'm warned just if a standard stream's file can be overwritten, through any descriptor" (
  drawn: List<(Worker, Number, Call)>,
) {
  holders = Map.of(drawn, ((pid, number, call)) => ((Int(pid), Int(number)), call))
  writers = holders.filter((_, call) => call.access.writes)
  calls = Set.of(writers.values())
  can_overwrite = calls.size > 1 and calls.any(call => call is :first | :second | :both_ways)
  said = notes_on(holders)
  expect said.has(overwriting) == (can_overwrite and writers.any((key, _) => key.1 <= 2))
  if can_overwrite {
    expect not said.any(note => note.contains("don't overwrite"))
  }
}

// What a reader of the notes concludes about whether two writers share an opening.
fn concluded(said: [Text], a: (Int, Int), b: (Int, Int)) -> Bool? {
  both = [a, b].map(((pid, number)) => "{wiring.stream_name(number)} of pid {pid}")
  if said.any(note => note.contains("unknown") and both.any(name => note.contains(name))) {
    return none
  }

  if said.any(note => both.all(name => note.contains(name))) { return true }
  not said.has(overwriting)
}

test "the notes say which writers share an opening, or that it's unknown" (
  drawn: List<(Worker?, Number, Call)>,
) {
  entries =
    drawn.map(((pid, number, call)) => ((pid.map(id => Int(id)) else 99, Int(number)), call))
  holders = Map.of_pairs(entries.sorted_by(entry => entry.0))
  said = notes_on(holders)
  if not holders.any((key, call) => key.1 <= 2 and call.access.writes) {
    expect said.is_empty()
    return
  }

  in_place = holders.filter((_, call) => call is :first | :second | :both_ways)
  for a, first in in_place {
    for b, second in in_place {
      if a == b { continue }
      if a.0 == 99 or b.0 == 99 {
        expect concluded(said, a, b) is none
      } else {
        expect concluded(said, a, b) == (first == second)
      }
    }
  }
}

// The openings that generated jobs take their input from. The deleted file had the list's name.
table Source | access: Access | kind: Kind | inode: u64 {
  first      | :read_only     | :file      | 1
  second     | :read_only     | :file      | 1
  both_ways  | :read_write    | :file      | 1
  appending  | :read_append   | :file      | 1
  writing    | :write_only    | :file      | 1
  deleted    | :read_only     | :file      | 2
  disk       | :read_only     | :device    | 3
}

fn Source.held(self) -> Held {
  var descriptor = open(@access, @kind, "/list", @inode)
  descriptor.target.is_deleted = self is :deleted
  Held { descriptor, opening: Int(self), node: if self is :disk { :disk } else { :file } }
}

// The drawing of all these holders but process 13.
fn drawing(held: Map<(Int, Int), Held>, events: List<(Int, Event)> = []) -> Text {
  all = snapshot(surveyed(held))
  with Kernel = TrackingKernel { held, events } {
    report.wiring_of(all, all.keys().filter(pid => pid != 13)).text
  }
}

fn closing_notes(text: Str) -> List<Text> {
  notes = text.lines().filter_map(line => line.strip_prefix("# "))
  notes.filter(note => note.contains("position") or note.contains("open")).map(note => copy note)
}

fn spelled_out(streams: [(Int, Int)]) -> Text {
  streams.map(((pid, number)) => "{wiring.stream_name(number)} of pid {pid}").join(", ")
}

fn one_position(streams: [(Int, Int)], name: Str = "/list") -> Text {
  "One position in {name} is shared by {spelled_out(streams)}, so what one reads, the others miss."
}

fn has_stdin_and_a_stranger(streams: [(Int, Int)]) -> Bool {
  streams.any(stdin => stdin.1 == 0 and streams.any(other => other.0 != stdin.0))
}

type Reader = Int where 10 <= it <= 13

test "I'm told just which drawn readers share a position with a stdin, or that it's unknown" (
  holdings: List<(Reader?, Number, Source)>,
) {
  entries =
    holdings.map(((pid, number, source)) => ((pid.map(id => Int(id)) else 99, Int(number)), source))
  holders = Map.of_pairs(entries.sorted_by(entry => entry.0))
  held = Map.of_pairs(holders.map((key, source) => (key, source.held())))
  readers = holders.filter((key, source) => key.0 != 13 and source is not :writing | :disk)

  var expected = said_of_writers(surveyed(held).filter(each => each.pid != 13))
  for source in Set.of(readers.values()) {
    name = expected_name(held, source.held().descriptor.target)
    sharers = readers.filter((key, each) => each == source and key.0 != 99).keys()
    if has_stdin_and_a_stranger(sharers) { expected.push(one_position(sharers, name)) }

    of_file = readers.filter((_, each) => each.inode == source.inode).keys()
    unknown = of_file.filter(key => key.0 == 99)
    if has_stdin_and_a_stranger(of_file) and not unknown.is_empty() {
      expected.push_unique(
        "It's unknown what shares an opening of {name} with {spelled_out(unknown)}."
      )
    }
  }

  expect closing_notes(drawing(held)).sorted() == expected.sorted()
}

test "whatever inputs do during the look, false sharing is never noted, and true sharing isn't missed" (
  is_shared: Bool,
  events: [Event; 2],
) {
  second = if is_shared { Source.first } else { Source.second }
  held = Map.of_pairs([((10, 0), Source.first.held()), ((11, 0), second.held())])
  said = closing_notes(drawing(held, [(10, events[0]), (11, events[1])]))
  if said.any(note => note.starts_with("It's unknown what shares an opening of /list with stdin")) {
    expect said.size == 1
  } else {
    expect said == if is_shared { [one_position([(10, 0), (11, 0)])] } else { [] }
  }
}

test "readers are listed in the order drawn, and stay a command line whatever is found" {
  list = Source.first.held()
  first = each(11, 99)
  held = Map.of_pairs([
    ((10, 0), Held { descriptor: from_pipe(1), opening: -2 }),
    ((10, 3), list),
    ((first, 0), list),
    ((first, 1), Held { descriptor: to_pipe(1), opening: -3 }),
  ])

  note = if first == 11 {
    one_position([(11, 0), (10, 3)])
  } else {
    "It's unknown what shares an opening of /list with fd 3 of pid 10."
  }

  expect drawing(held).trim_end() == """
    a </list 2>&- |  # pid {first}
      a >&- 2>&-     # pid 10
    # pid 10 also reads /list (file) on fd 3

    # {note}
    """
}

test "readers cost no calls to the kernel unless they're drawn together" {
  held = Map.of([10, 11, 12], pid => ((pid, 0), Source.first.held()))
  var all = holders_of(held)
  with Kernel = TrackingKernel { held, events: [] } {
    openings.find(edit all)
    _ = report.wiring_of(all, [10])
    _ = report.destinations_of(all, [10, 11, 12], 0)
    expect Kernel.now == 0
  }
}

test "a file's name can't add a line to the note on its readers" {
  list = Held { descriptor: open(:read_only, :file, "/a\n# b"), opening: 0 }
  held = Map.of([10, 11], pid => ((pid, 0), list))
  expect drawing(held).contains(`# One position in $'/a\n# b' is shared by`)
}

// Each generated file can be opened by any of these names, and can have lost any of them.
type Link = list | keep | spare
type Inode = u64 where 1 <= it <= 3

// What a note has to say in place of this name.
fn expected_name(held: Map<(Int, Int), Held>, target: wiring.Target) -> Text {
  if not target.is_deleted { return target.name }
  targets = held.map((key, each) => (key, each.descriptor.target)).sorted_by(each => each.0)
  drawn = targets.filter(((key, each)) => key.0 != 13 and each.identity == target.identity)
  if drawn.first_where(each => not each.1.is_deleted) is some(living) { return living.1.name }
  "{drawn[0].1.name} (deleted, on {spelled_out([drawn[0].0])})"
}

test "deleting names changes only what the notes call a file, and none hides that it's deleted" (
  holdings: List<(Reader?, Number, Source, Link)>,
  kept: Set<(Inode, Link)>,
) {
  // This pipe has process 12 drawn before 10.
  var held = Map.of_pairs([
    ((10, 5), Held { descriptor: from_pipe(1), opening: -2 }),
    ((12, 5), Held { descriptor: to_pipe(1), opening: -3 }),
  ])

  // The same job, but with nothing deleted, and with no name that two files have.
  var plain = copy held
  for (pid, number, source, link) in holdings {
    key = (pid.map(id => Int(id)) else 99, Int(number))
    held[key] = source.held().named("/{link.name}", not kept.has((source.inode, link)))
    plain[key] = source.held().named("/{source.inode}/{link.name}", is_deleted: false)
  }

  var expected = closing_notes(drawing(plain)).join("\n")
  for key, each in plain.filter((key, _) => key.0 != 13) {
    name = expected_name(held, held[key].descriptor.target)
    expected = expected.replace(each.descriptor.target.name, name)
  }

  expect closing_notes(drawing(held)).join("\n") == expected
}

test "notes that gave a file two names both still appear when they come to give it one" {
  held = Map.of_pairs([
    ((10, 0), Source.both_ways.held().named("/my log", is_deleted: true)),
    ((99, 0), Source.both_ways.held().named("/my copy", is_deleted: true)),
  ])

  note = "It's unknown what shares an opening of '/my log' (deleted, on stdin of pid 10) "
    + "with stdin of pid 99."
  expect closing_notes(drawing(held)) == [note, note]
}

fn Held.named(take self, name: Str, is_deleted: Bool) -> Held {
  @descriptor.target.name = name
  @descriptor.target.is_deleted = is_deleted
  self
}
