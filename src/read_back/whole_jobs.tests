// Draws and follows generated jobs.
import system
import ../kernel { FakeKernel, Kernel }
import ../report { destinations_of, wiring_of }
import ../samples { snapshot }
import ../wiring { Access, Process, State }
import ./checks { check_drawing, check_following, check_sharing }
import ./jobs { Change, Mode, Number, Stage, Thing, far_thing, generated, original }
import ./slow_wiring { facts_about }

// Nothing can be found out about readers' positions here. file_notes.tests tries those.
with Kernel = FakeKernel {}

test "the text says everything about the wiring, once, and nothing else" (
  last: Stage,
  changes: List<Change>,
) {
  processes = generated(last, changes)
  for named in processes { check_drawing(processes, named.pid) }
}

type Openable = Thing where it is :log | :out | :null | :terminal | :disk
type ShellMode = Access where it is :read_only | :write_only | :append | :read_write

test "a simple chain is always a command line" (
  last: Stage,
  errors: List<(Stage, Openable, ShellMode)>,
) {
  changes = errors.map(((stage, thing, mode)) => Change.redirect(stage, 2, thing, mode))
  expect not wiring_of(snapshot(generated(last, changes)), [10]).text.contains("┌")
}

test "following finds the same destinations as a slow search" (last: Stage, changes: List<Change>) {
  check_following(generated(last, changes))
}

test "processes that have a stream on one place share an answer just if they have the same entries" (
  number: Number,
  inherited: (Thing, Mode),
  changes: List<Change>,
  across: Bool,
) {
  (thing, mode) = inherited
  sharing = List.filled_by(4, at => Change.redirect(at, number, thing, mode))
  processes = generated(3, sharing + changes)
  facts = facts_about(processes)
  check_sharing(processes, facts, [13, 11, 10, 12, 11], number, across)
  for named in processes { check_sharing(processes, facts, [named.pid], number, across) }
}

type Linked = Thing where original(it) is :old_log | :old_queue

test "jobs that know a file or a named pipe by deleted and living names are followed rightly" (
  mode: Mode,
  holdings: [(Stage, Number, Linked); 6],
  changes: List<Change>,
) {
  linking = holdings.map(((stage, number, thing)) => Change.redirect(stage, number, thing, mode))
  processes = generated(3, linking + changes)
  check_drawing(processes)
  check_following(processes)
}

type Crossable = Thing where it is :terminal | :master | :client | :left

test "jobs with many connections are drawn and followed rightly" (
  connections: [(Crossable, Stage, Number, Stage, Number); 3],
  changes: List<Change>,
) {
  joining = connections.flat_map(((thing, near, near_number, far, far_number)) => [
    Change.redirect(near, near_number, thing, :read_write),
    Change.redirect(far, far_number, far_thing(thing) else panic("no far end"), :read_write),
  ])

  processes = generated(3, joining + changes)
  check_drawing(processes)
  check_following(processes)
}

test "a chain is drawn and followed rightly with anything on any descriptor of its middle stage" {
  thing = each(Thing.all)
  for mode in Access.all.filter(access => access is not :unknown) {
    for number in 0..=3 {
      processes = generated(2, [:redirect(1, number, thing, mode)])
      check_drawing(processes)
      check_following(processes)
    }
  }
}

test "a branch or a merge is drawn and followed rightly whoever holds its third end" {
  end = each(
    Change.connect(2, 0, :pipe_0, :read_only),
    Change.connect(2, 1, :pipe_0, :write_only),
    Change.connect(2, 3, :pipe_0, :read_write),
  )
  kinship: List<Change> = match each(0..3) {
    0 => []                                            // a child
    1 => [:set_parent(2, none)]                        // a stranger
    else => [:set_parent(2, none), :set_parent(0, 2)]  // a supervisor
  }

  state = Change.set_state(each(0..3), each(State.all))
  processes = generated(2, kinship + [:close(1, 1), :close(2, 0), end, state])
  for named in processes { check_drawing(processes, named.pid) }
  check_following(processes)
}

test "any two ends of a pipe, in one process or two, are drawn and followed rightly" {
  pipe = each(Thing.pipe_2, Thing.queue)
  first = Change.connect(0, each(0..=3), pipe, each(:read_only, :write_only, :read_write))
  holder = each(0, 1)
  modes: List<Mode> = [:read_only, :write_only, :read_write, :read_append]
  for number in 0..=3 {
    for mode in modes {
      processes = generated(1, [
        :close(0, 1),
        :close(1, 0),
        :redirect(0, 4, :log, :append),
        :redirect(1, 4, :out, :append),
        first,
        :connect(holder, number, pipe, mode),
      ])

      check_drawing(processes)
      check_following(processes)
    }
  }
}

test "a contained process is noted wherever it's named, even in the middle of a route" {
  processes = generated(3, [
    :contain(each(0..=3)),
    :contain(each(0..=3)),
    :redirect(3, 1, :out, :write_only),
    :redirect(0, 2, :log, :append),
    :set_parent(1, none),
    :set_parent(0, 1),
  ])

  for named in processes { check_drawing(processes, named.pid) }
  check_following(processes)
}

test "a terminal that a contained stage shares with another has a comment for each" {
  processes = generated(2, [
    :redirect(0, 3, :master, :read_write),
    :redirect(1, 2, :terminal, :write_only),
    :redirect(2, 2, :terminal, :write_only),
    :contain(1),
  ])

  check_drawing(processes)
  expect wiring_of(snapshot(processes), [10]).text
    .contains("# /tty is a terminal\n# /tty is a terminal, far end: p pid 10\n")
}

// All that can be printed about a job in which every name and argument is this one.
fn printed_with_name(take processes: List<Process>, name: Str) -> Text {
  for edit stage in processes {
    stage.words = [name, name]
    for _, edit descriptor in stage.descriptors { descriptor.target.name = name }
  }

  var text = wiring_of(snapshot(processes), [10]).text
  for number in 0..=4 {
    text.add(destinations_of(snapshot(processes), [10], number).text)
    text.add(destinations_of(snapshot(processes), [10], number, across: true).text)
  }

  text
}

test "no name adds a line or controls the terminal, wherever it's printed" (
  last: Stage,
  changes: List<Change>,
  bytes: List<u8>,
) {
  processes = generated(last, changes)
  forgery = ", and can end up in:\n# \u{1b}[2J, and no way out was found from there"
  text = printed_with_name(processes, system.decode_file_name(bytes) + forgery)
  expect text.count("\n") == printed_with_name(processes, "plain").count("\n")
  expect text.char_list().all(c => c == '\n' or not c.is_unsafe_to_print())
}
