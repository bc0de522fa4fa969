// Puts into words where a stream goes.
part proofs/follow

import ./far_ends { FarEnds, side_written_to }
import ./flow { Exit }
import ./names
import ./pipes { Pipes }
import ./targets
import ./wiring { Descriptor, Process, Snapshot }

// What's said of one stream, and the exits that it has entries for.
pub data Description { text: Text, exits: List<Exit> = [] }

// All that it takes to follow one of the streams of any process in a snapshot.
pub type Follower {
  pub readonly snapshot: Snapshot,
  pub readonly number: Int,
  pub readonly across: Bool,
  pipes: Pipes,
  pub readonly far_ends: FarEnds,
  programs: Map<Int, Text>,  // quoted just once, since a long chain's routes name each many times
}
  claim wiring.is_keyed_by_pid(@snapshot)
  claim @pipes.are_those_of(@snapshot) and @far_ends.are_those_of(@snapshot)

pub fn Follower.new(take snapshot: Snapshot, number: Int, across: Bool) -> Follower {
  proved require wiring.is_keyed_by_pid(snapshot)

  claim identical(result.snapshot, old snapshot)
    and result.number == number
    and result.across == across

  Follower {
    pipes: Pipes.of(snapshot),
    far_ends: FarEnds.of(snapshot),
    programs: names.programs(snapshot, snapshot.keys()),
    snapshot,
    number,
    across,
  }
}

pub fn Follower.describe(self, process: Process) -> Description {
  proved require @snapshot.get(process.pid) is some(seen) and identical(seen, process)

  // If stdout or stderr writes straight to something, that place is named and no other, unless
  // it's a socket or a terminal that we were asked to cross.
  claim if process.state is :visible
      and @number is 1 | 2
      and process.descriptors.get(@number) is some(output)
      and output.access.writes
      and output.target.kind is not :pipe | :named_pipe
      and not (@across and output.target.kind is :socket | :terminal) {
    result.text
      == "{wiring.stream_name(@number)} of {names.command(process)} (pid {process.pid}) "
        + "{output.access.verb} {targets.name(output, @far_ends.remark(output))}\n"
  }

  // If the stream gets to any process at all, each of its exits is printed.
  claim if process.state is :visible and any route: flow.Route {
    flow.is_route(@snapshot, process.pid, @number, @across, route)
  } {
    every exit in flow.exits(@snapshot, @pipes, @far_ends, process.pid, @number, @across) {
      result.text.contains(@entry_text(exit))
    }
  }

  // The exits that come with the text are real, are in it, and are all that the stream has.
  claim every exit in result.exits {
    flow.is_held(@snapshot, exit) and result.text.contains(@entry_text(exit))
  }

  claim if process.state is :visible {
    flow.misses_nothing(@snapshot, process.pid, @number, @across, result.exits)
  }

  subject = "{wiring.stream_name(@number)} of {names.command(process)} (pid {process.pid})"
  match process.state {
    :hidden => return Description { text: "{subject} is unknown: permission denied\n" }
    :exited => return Description { text: "{subject} is gone: it has exited\n" }
    :visible => {}
  }

  stream = process.descriptors.get(@number)
    else return Description { text: "{subject} is closed\n" }
  first_step = "{subject} {stream.access.verb} {targets.name_with_ends(stream, @pipes, @far_ends)}"
  proof routes_go_on(@snapshot, @pipes, @far_ends, process.pid, @number, @across, stream)
  if not @searches_from(stream) { return Description { text: "{first_step}\n" } }

  exits = flow.exits(@snapshot, @pipes, @far_ends, process.pid, @number, @across)
  if exits.is_empty() {
    return Description { text: "{first_step}, and no way out was found from there\n" }
  }

  text = listing("{first_step}, and can end up in:\n", exits.map(exit => @entry_text(exit)))
  Description { text, exits }
}

// There's none if it's closed, or the process has exited or couldn't be examined.
pub fn Follower.stream_of(self, pid: Int) -> Descriptor? {
  process = @snapshot[pid]
  if process.state is :visible { process.descriptors.get(@number) } else { none }
}

// Whether this stream's answer rests on a search for exits, which may find none. Any other answer
// only names what the stream is open on.
pub fn Follower.searches_from(self, stream: Descriptor) -> Bool {
  goes_on(@pipes, @number, stream) or (@across and has_reader_beyond(@far_ends, stream))
}

// A stream that isn't read has the same exits whoever holds it.
pub proof fn holder_is_irrelevant(follower: Follower, a: Process, b: Process) {
  require follower.snapshot.get(a.pid) is some(seen) and identical(seen, a) and a.state is :visible
  require follower.snapshot.get(b.pid) is some(seen) and identical(seen, b) and b.state is :visible
  require a.descriptors.get(follower.number) is some(stream)
    and b.descriptors.get(follower.number) == stream
    and not wiring.counts_as_reader(follower.number, stream.access)

  claim if follower.describe(a) returns x and follower.describe(b) returns y { x.exits == y.exits }
}

// A pipe with no other end still leads on, since its holder may read it on another descriptor.
fn goes_on(pipes: Pipes, number: Int, stream: Descriptor) -> Bool {
  wiring.is_input(number, stream.access)
    or (stream.is_pipe_end() and pipes.gap(stream) != :no_reader)
}

fn has_reader_beyond(far_ends: FarEnds, stream: Descriptor) -> Bool {
  side_written_to(stream) is some(side) and not far_ends.readers(side).is_empty()
}

pub fn listing(heading: Str, entries: [Text]) -> Text {
  claim result.starts_with(heading)
  claim every entry in entries { result.contains(entry) }

  var text = copy heading
  for entry in entries { text.add(entry) }
  text
}

fn Follower.entry_text(self, exit: Exit) -> Text {
  route = exit.route.map(pid => "{@programs[pid]} (pid {pid})").join(" → ")
  last_step = "whose {wiring.stream_name(exit.number)} {exit.descriptor.access.verb} it"
  "  {targets.name_with_ends(exit.descriptor, @pipes, @far_ends)}\n    via {route}, {last_step}\n"
}

// Returns the descriptor's number for a name such as stderr, or for a number.
pub fn parse_stream(name: Str) -> Int? {
  [0, 1, 2].find_where(number => wiring.stream_name(number) == name) else name.parse_digits(10)
}
