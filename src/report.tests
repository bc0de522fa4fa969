import system
import ./generated/facts { Fact, Heading }
import ./generated/jobs {
  Change, Mode, Number, Stage, Thing, far_thing, generated, original, stage_of,
}
import ./generated/reader {
  number_in, read_drawing, read_headings, read_route, said, stream_in, without_notes,
}
import ./generated/slow_following {
  entry_of, readers_of, share_a_stream, slow_entries, slow_routes,
}
import ./generated/slow_wiring { facts_about, is_ancestor, is_housekeeping, slow_job }
import ./kernel { FakeKernel, Kernel }
import ./names
import ./samples { from_pipe, open, process, snapshot, to_pipe }
import ./wiring { Access, Descriptor, Kind, State }

// Nothing can be found out about readers' positions here. positions.tests has a kernel that
// answers.
with Kernel = FakeKernel {}

fn text_of(processes: [Process]) -> Text {
  wiring_of(snapshot(processes), [processes[0].pid]).text.trim_end()
}

test "a chain comes out as a command line" {
  terminal = open(:write_only, :terminal, "/dev/pts/3")
  null = open(:write_only, :null, "/dev/null")
  log = open(:append, :file, "/my log")
  expect text_of([
    process(10, "tr a b", [(0, open(:read_only, :file, "/raw")), (1, to_pipe(1)), (2, null)]),
    process(11, "grep *", [(0, from_pipe(1)), (1, to_pipe(2)), (2, log)]),
    process(12, "uniq", [(0, from_pipe(2)), (1, to_pipe(3)), (2, to_pipe(3))]),
    process(13, "tee /copy", [
      (0, from_pipe(3)),
      (1, terminal),
      (2, terminal),
      (3, open(:write_only, :file, "/copy")),
    ]),
  ]) == """
    tr a b </raw 2>/dev/null |    # pid 10
      grep '*' 2>>'/my log' |     # pid 11
      uniq 2>&1 |                 # pid 12
      tee /copy >/dev/pts/3 2>&1  # pid 13
    # /dev/null discards what's written to it
    # /dev/pts/3 is a terminal
    # pid 13 also writes to /copy (file) on fd 3
    """
}

test "a stream that's closed or goes the unusual way says so" {
  expect text_of([process(10, "a", [])]) == "a <&- >&- 2>&-  # pid 10"
  expect text_of([
    process(10, "a", [
      (0, open(:write_only, :file, "/x")),
      (1, open(:read_only, :file, "/y")),
      (2, open(:read_write, :file, "/z")),
    ]),
  ]) == "a 0>/x 1</y 2<>/z  # pid 10"
}

test "hidden processes matter to a job that has pipes or includes them" {
  hidden = Process { ..process(20, "sudo", []), state: :hidden }
  expect text_of([process(10, "a", []), hidden]) == "a <&- >&- 2>&-  # pid 10"
  piped = snapshot([process(10, "a", [(1, to_pipe(1))]), hidden])
  expect wiring_of(piped, [10]).text.ends_with(
    "\n# 1 process on this machine couldn't be examined, so a pipe, socket or terminal may have ends that weren't found.\n"
  )
  expect wiring_of(piped, [10]).is_complete
  expect not wiring_of(piped, [10, 20]).is_complete
}

test "a note lists a drawing's processes that see other mounts, by rising pid" {
  expect text_of([
    Process { ..process(11, "a", [(1, to_pipe(1))]), has_other_mounts: true },
    Process { ..process(9, "b", [(0, from_pipe(1)), (1, to_pipe(2))]), has_other_mounts: true },
    process(10, "c", [(0, from_pipe(2))]),
    Process { ..process(12, "unrelated", []), has_other_mounts: true },
  ]) == """
    a <&- 2>&- |  # pid 11
      b 2>&- |    # pid 9
      c >&- 2>&-  # pid 10

    # Paths are as seen by pid 9, pid 11, and may name other files for you. Try /proc/PID/fd/NUMBER.
    """
}

test "following a script's stream follows that of each descendant" {
  all = snapshot([
    process(10, "sh", [(2, open(:append, :file, "/log"))]),
    process(11, "a", [(2, to_pipe(1))], parent: 10),
    process(12, "b", [(0, from_pipe(1)), (2, to_pipe(2))], parent: 10),
    process(13, "c", [(2, to_pipe(3))], parent: 10),
    process(14, "d", [(0, from_pipe(3))], parent: 13),
    Process { ..process(15, "e", [], parent: 10), state: :exited },
    process(16, "unrelated", []),
  ])

  expect destinations_of(all, [10], 2).text.trim_end() == """
    stderr of sh (pid 10) appends to /log (file)

    stderr of a (pid 11) writes to pipe 1, and can end up in:
      pipe 2 (open-ended: no reader found)
        via b (pid 12), whose stderr writes to it

    stderr of b (pid 12) writes to pipe 2 (open-ended: no reader found)

    stderr of c (pid 13) writes to pipe 3, and no way out was found from there

    stderr of d (pid 14) is closed

    stderr of e (pid 15) is gone: it has exited

    # Only what's open now is listed, so a file that's opened for each write may be missing.
    """
}

test "a stream is followed on only if it's an input or a pipe, whatever it's open on" {
  number = each(0..=3)
  stream = open(each(Access.all), each(Kind.all), "/it", 9)
  all = snapshot([
    process(10, "a", [(4, to_pipe(1)), (5, open(:append, :file, "/near", 1)), (number, stream)]),
    process(11, "b", [(0, from_pipe(1)), (1, open(:append, :file, "/far", 2))]),
    process(12, "c", [
      (0, Descriptor { ..stream, access: :read_only }),
      (1, open(:append, :file, "/reader", 3)),
    ]),
  ])

  is_pipe = stream.target.kind is :pipe | :named_pipe
  is_output = number is 1 | 2 and stream.access.writes
  text = destinations_of(all, [10], number).text
  if is_output and not is_pipe {
    is_untraced = stream.target.kind is :socket | :pty_master
    remark: Str? = if is_untraced { "its far end isn't traced" } else { none }
    expect text
      == "{wiring.stream_name(number)} of a (pid 10) {stream.access.verb} "
        + "{names.target(stream, remark)}\n"
  } else {
    expect text.contains("/near") == (stream.access.reads and not is_output)
    expect text.contains("/far") == (stream.access.reads and not is_output)
    expect text.contains("/reader") == (is_pipe and stream.access.writes)
  }
}

// One note lists just the contained processes that the rest of the text names, by rising pid. Being
// named as a far end doesn't count.
fn check_path_note(processes: [Process], text: Str, named_in: Str? = none) {
  naming = named_in else text
  named = processes.filter(
    each => each.has_other_mounts
      and (naming.contains("(pid {each.pid}") or naming.contains("  # pid {each.pid}"))
  )

  pids = named.map(each => "pid {each.pid}").join(", ")
  note = "# Paths are as seen by {pids}, and may name other files for you. Try /proc/PID/fd/NUMBER."
  found = text.lines().filter(line => line.contains("Paths"))
  expect found.join("\n") == if named.is_empty() { "" } else { note }
}

// Whatever could be read as all of a stream's places comes with a warning, once, as the first
// closing note. Nothing else has it.
fn check_only_open_note(text: Str) {
  note = "Only what's open now is listed, so a file that's opened for each write may be missing.\n"
  if text.contains("can end up in") or text.contains("no way out was found") {
    expect text.count(note) == 1
    expect text.cut_text("\n\n# ").1 is some(notes) and notes.starts_with(note)
  } else {
    expect not text.contains(note)
  }
}

fn check_drawing(processes: [Process], named: Int = 10) {
  facts = facts_about(processes).filter(fact => not is_housekeeping(fact))
  members = slow_job(processes, facts, named)
  shown = facts.filter(fact => members.has(fact.pid) or fact.ends.any(end => members.has(end.0)))
  headings = processes
    .filter(each => members.has(each.pid) or shown.any(fact => fact.pid == each.pid))
    .map(each => Heading {
      pid: each.pid,
      state: each.state,
      is_outside: not members.has(each.pid),
    })

  report = wiring_of(snapshot(processes), [named])
  expect read_drawing(report.text) == shown
  expect read_headings(report.text.lines()) == headings
  check_path_note(processes, report.text)
  check_only_open_note(report.text)
  expect report.is_complete == headings.all(heading => heading.state is not :hidden)
  expect report.text.contains("a pipe, socket or terminal may have ends that weren't found")
    == (shown.any(fact => fact.is_pipe_end() or fact.is_open_ended)
      and processes.any(each => each.state is :hidden))
}

test "the text says everything about the wiring, once, and nothing else" (
  last: Stage,
  changes: List<Change>,
) {
  processes = generated(last, changes)
  for named in processes { check_drawing(processes, named.pid) }
}

type Openable = Thing where it is :log | :out | :null | :terminal | :disk
type ShellMode = Access where it is :read_only | :write_only | :append | :read_write

test "a simple chain is always a command line" (
  last: Stage,
  errors: List<(Stage, Openable, ShellMode)>,
) {
  changes = errors.map(((stage, thing, mode)) => Change.redirect(stage, 2, thing, mode))
  expect not wiring_of(snapshot(generated(last, changes)), [10]).text.contains("┌")
}

// All that's printed for one process's stream, if it has no descendants to share an answer with.
fn followed_alone(processes: [Process], pid: Int, number: Int, across: Bool) -> Text {
  unrelated = processes.map(each => Process { ..each, parent: 1 })
  destinations_of(snapshot(unrelated), [pid], number, across).text
}

fn answer_for(processes: [Process], stream: Fact, across: Bool) -> Text {
  text = followed_alone(processes, stream.pid, stream.number, across)
  check_path_note(processes, text)
  check_only_open_note(text)
  if across or text.contains("open-ended") {
    expect text.contains("may have ends") == processes.any(each => each.state is :hidden)
  }

  expect number_in(text, "(pid ") == stream.pid
  without_notes(text)
}

// Following several processes gives the answers that they have alone, but says each just once.
fn check_sharing(processes: [Process], facts: [Fact], named: [Int], number: Int, across: Bool) {
  followed = processes.filter(
    each => named.any(pid => pid == each.pid or is_ancestor(processes, pid, each.pid))
  )

  entries = processes.map(each => slow_entries(processes, facts, each.pid, number, across))
  var groups = List<List<Process>>()
  for each in followed {
    at = groups.find_where(
      group => share_a_stream(group[0], each, number)
        and entries[stage_of(group[0].pid)] == entries[stage_of(each.pid)]
    )

    if at is some(found) { groups[found].push(each) } else { groups.push([each]) }
  }

  alone = Map.of(followed, each => (each.pid, followed_alone(processes, each.pid, number, across)))
  blocks = groups.map(
    group => without_notes(alone[group[0].pid])
      + (if group.size > 1 { "\nThe same goes for:" } else { "" })
      + group[1..].map(each => "\n  p (pid {each.pid})").join("")
  )

  report = destinations_of(snapshot(processes), named, number, across)
  expect without_notes(report.text) == blocks.join("\n\n")
  expect report.is_complete == followed.all(each => each.state is not :hidden)
  check_only_open_note(report.text)

  separately = alone.values().join("")
  check_path_note(processes, report.text, named_in: separately)
  expect report.text.contains("may have ends") == separately.contains("may have ends")
}

fn check_following(processes: [Process]) {
  facts = facts_about(processes)
  for number in 0..=4 {
    for across in [false, true] {
      check_sharing(processes, facts, processes.map(each => each.pid), number, across)
    }
  }

  for stream in facts {
    own = answer_for(processes, stream, across: false)
    check_crossing(processes, facts, stream, own)
    lines = own.lines()
    expect said(0, 0, lines[0]) == stream.place()

    var found = Set<(Thing, Fact)>()
    for at in 1..lines.size by 2 {
      output = end_of_route(facts, stream, lines[at + 1])
      expect said(0, 0, lines[at] + lines[at + 1]) == output.place()
      found.add(entry_of(processes, output))
    }

    expect found == slow_entries(processes, facts, stream.pid, stream.number, across: false)
  }
}

fn check_crossing(processes: [Process], facts: [Fact], stream: Fact, plain: Str) {
  answer = answer_for(processes, stream, across: true)
  routes = slow_routes(processes, facts, stream).sorted_by(route => route.size)
  if routes.is_empty() { expect answer == plain }
  expect answer.starts_with(plain.trim_suffix(", and no way out was found from there"))

  var distances = Map<(Thing, Fact), Int>()
  for route in routes {
    for output in facts.filter(fact => fact.pid == route.last() and fact.is_way_out()) {
      _ = distances.get_or_insert(entry_of(processes, output), route.size)
    }
  }

  lines = answer.lines()
  var added = List<Int>()
  for at in 1..lines.size by 2 {
    route = read_route(lines[at + 1])
    output = facts.first_where(
      fact => fact.pid == route.last() and fact.number == stream_in(lines[at + 1])
    ) else panic("no such output")
    expect routes.has(route)
    expect said(0, 0, lines[at] + lines[at + 1]) == output.place()
    distance = distances.swap_remove(entry_of(processes, output)) else panic("made up, or repeated")
    if at >= plain.lines().size {
      expect route.size == distance
      added.push(distance)
    }
  }

  expect distances.is_empty()
  expect added.is_sorted()
}

// The descriptor that a "via" line ends at. Pipes have to lead along its route, by no detour.
fn end_of_route(facts: [Fact], stream: Fact, line: Str) -> Fact {
  route = read_route(line)
  var next = readers_of([stream], facts)
  if stream.takes_in() { next.push(stream.pid) }

  var nearer = Set<Int>(), reached = Set.of(next)
  for pid in route {
    expect next.has(pid) and not nearer.has(pid)
    next = readers_of(facts.filter(fact => fact.pid == pid), facts)
    nearer = reached
    reached.extend(readers_of(facts.filter(fact => nearer.has(fact.pid)), facts))
  }

  facts.first_where(fact => fact.pid == route.last() and fact.number == stream_in(line))
    else panic("no such output")
}

test "following finds the same destinations as a slow search" (last: Stage, changes: List<Change>) {
  check_following(generated(last, changes))
}

test "processes that have a stream on one place share an answer just if they have the same entries" (
  number: Number,
  inherited: (Thing, Mode),
  changes: List<Change>,
  across: Bool,
) {
  (thing, mode) = inherited
  sharing = List.filled_by(4, at => Change.redirect(at, number, thing, mode))
  processes = generated(3, sharing + changes)
  facts = facts_about(processes)
  check_sharing(processes, facts, [13, 11, 10, 12, 11], number, across)
  for named in processes { check_sharing(processes, facts, [named.pid], number, across) }
}

type Linked = Thing where original(it) is :old_log | :old_queue

test "jobs that know a file or a named pipe by deleted and living names are followed rightly" (
  mode: Mode,
  holdings: [(Stage, Number, Linked); 6],
  changes: List<Change>,
) {
  linking = holdings.map(((stage, number, thing)) => Change.redirect(stage, number, thing, mode))
  processes = generated(3, linking + changes)
  check_drawing(processes)
  check_following(processes)
}

type Crossable = Thing where it is :terminal | :master | :client | :left

test "jobs with many connections are drawn and followed rightly" (
  connections: [(Crossable, Stage, Number, Stage, Number); 3],
  changes: List<Change>,
) {
  joining = connections.flat_map(((thing, near, near_number, far, far_number)) => [
    Change.redirect(near, near_number, thing, :read_write),
    Change.redirect(far, far_number, far_thing(thing) else panic("no far end"), :read_write),
  ])

  processes = generated(3, joining + changes)
  check_drawing(processes)
  check_following(processes)
}

test "a chain is drawn and followed rightly with anything on any descriptor of its middle stage" {
  thing = each(Thing.all)
  for mode in Access.all.filter(access => access is not :unknown) {
    for number in 0..=3 {
      processes = generated(2, [:redirect(1, number, thing, mode)])
      check_drawing(processes)
      check_following(processes)
    }
  }
}

test "a branch or a merge is drawn and followed rightly whoever holds its third end" {
  end = each(
    Change.connect(2, 0, :pipe_0, :read_only),
    Change.connect(2, 1, :pipe_0, :write_only),
    Change.connect(2, 3, :pipe_0, :read_write),
  )
  kinship: List<Change> = match each(0..3) {
    0 => []                                            // a child
    1 => [:set_parent(2, none)]                        // a stranger
    else => [:set_parent(2, none), :set_parent(0, 2)]  // a supervisor
  }

  state = Change.set_state(each(0..3), each(State.all))
  processes = generated(2, kinship + [:close(1, 1), :close(2, 0), end, state])
  for named in processes { check_drawing(processes, named.pid) }
  check_following(processes)
}

test "any two ends of a pipe, in one process or two, are drawn and followed rightly" {
  pipe = each(Thing.pipe_2, Thing.queue)
  first = Change.connect(0, each(0..=3), pipe, each(:read_only, :write_only, :read_write))
  holder = each(0, 1)
  modes: List<Mode> = [:read_only, :write_only, :read_write, :read_append]
  for number in 0..=3 {
    for mode in modes {
      processes = generated(1, [
        :close(0, 1),
        :close(1, 0),
        :redirect(0, 4, :log, :append),
        :redirect(1, 4, :out, :append),
        first,
        :connect(holder, number, pipe, mode),
      ])

      check_drawing(processes)
      check_following(processes)
    }
  }
}

test "a contained process is noted wherever it's named, even in the middle of a route" {
  processes = generated(3, [
    :contain(each(0..=3)),
    :contain(each(0..=3)),
    :redirect(3, 1, :out, :write_only),
    :redirect(0, 2, :log, :append),
    :set_parent(1, none),
    :set_parent(0, 1),
  ])

  for named in processes { check_drawing(processes, named.pid) }
  check_following(processes)
}

test "a terminal that a contained stage shares with another has a comment for each" {
  processes = generated(2, [
    :redirect(0, 3, :master, :read_write),
    :redirect(1, 2, :terminal, :write_only),
    :redirect(2, 2, :terminal, :write_only),
    :contain(1),
  ])

  check_drawing(processes)
  expect text_of(processes)
    .contains("# /tty is a terminal\n# /tty is a terminal, far end: p pid 10\n")
}

test "a hidden process's stream is unknown, and the report is incomplete" {
  hidden = snapshot([Process { ..process(10, "a", []), state: :hidden }])
  expect destinations_of(hidden, [10], 2)
    == Report { text: "stderr of a (pid 10) is unknown: permission denied\n", is_complete: false }
}

// All that can be printed about a job in which every name and argument is this one.
fn printed_with_name(take processes: List<Process>, name: Str) -> Text {
  for edit stage in processes {
    stage.words = [name, name]
    for _, edit descriptor in stage.descriptors { descriptor.target.name = name }
  }

  var text = wiring_of(snapshot(processes), [10]).text
  for number in 0..=4 {
    text.add(destinations_of(snapshot(processes), [10], number).text)
    text.add(destinations_of(snapshot(processes), [10], number, across: true).text)
  }

  text
}

test "no name adds a line or controls the terminal, wherever it's printed" (
  last: Stage,
  changes: List<Change>,
  bytes: List<u8>,
) {
  processes = generated(last, changes)
  forgery = ", and can end up in:\n# \u{1b}[2J, and no way out was found from there"
  text = printed_with_name(processes, system.decode_file_name(bytes) + forgery)
  expect text.count("\n") == printed_with_name(processes, "plain").count("\n")
  expect text.char_list().all(c => c == '\n' or not c.is_unsafe_to_print())
}
