// Follows a stream through pipes, and perhaps across one socket or terminal. What a process reads
// may come out of any of its outputs.
part proofs/flow

import graph
import ./far_ends { FarEnds, Side, is_far_end, side_written_to }
import ./pipes { Pipes, gaps_are_real, is_open_ended }
import ./places { EntryKey }
import ./wiring { Descriptor, Identity, Snapshot }

// A step of the search: somewhere that data passes through, and whether it may still cross a socket
// or a terminal.
type Node = process(Int, may_cross: Bool) | pipe(Identity, may_cross: Bool) | far_end(Side)

// An output that data leaves by. The route is the processes on a shortest way there, and the last
// of them holds the descriptor.
pub data Exit { route: List<Int>, number: Int, descriptor: Descriptor }

// Where data can end up after it has gone through this stream of `pid`. The places that pipes alone
// lead to come first. Each place is there once for each way in which it's opened.
pub fn exits(
  snapshot: Snapshot,
  pipes: Pipes,
  far_ends: FarEnds,
  pid: Int,
  stream_number: Int,
  across: Bool,
) -> List<Exit> {
  proved require pipes.are_those_of(snapshot), far_ends.are_those_of(snapshot)

  claim misses_nothing(snapshot, pid, stream_number, across, result)
  claim every exit in result { is_held(snapshot, exit) }

  // Crossing only adds. The plain answer comes first, in its order and with its routes.
  spec by_pipes = nearest_exits(snapshot, pipes, far_ends, pid, stream_number, may_cross: false)
  claim begins_with(result, by_pipes) and (across or result == by_pipes)

  plain = nearest_exits(snapshot, pipes, far_ends, pid, stream_number, may_cross: false)
  if not across { return plain }

  all = nearest_exits(snapshot, pipes, far_ends, pid, stream_number, may_cross: true)
  with_new_entries(plain, all)
}

fn with_new_entries(plain: [Exit], all: [Exit]) -> List<Exit> {
  proved require every exit in plain { exit.route.size > 0 }
  proved require every exit in all { exit.route.size > 0 }

  claim begins_with(result, plain)
  claim every exit in result { plain.has(exit) or all.has(exit) }
  claim every exit in all {
    any kept in result { kept.entry_key() == exit.entry_key() }
  }

  listed = Set.of(plain.map(exit => exit.entry_key()))
  plain + all.filter(exit => not listed.has(exit.entry_key()))
}

spec fn begins_with(all: [Exit], first: [Exit]) -> Bool {
  first.size <= all.size and every at, exit in first { all[at] == exit }
}

fn nearest_exits(
  snapshot: Snapshot,
  pipes: Pipes,
  far_ends: FarEnds,
  pid: Int,
  stream_number: Int,
  may_cross: Bool,
) -> List<Exit> {
  proved require pipes.are_those_of(snapshot), far_ends.are_those_of(snapshot)

  claim misses_nothing(snapshot, pid, stream_number, may_cross, result)
  claim every exit in result { is_held(snapshot, exit) }

  stream = snapshot[pid].descriptors[stream_number]
  var starts = List<Node>()
  if wiring.is_input(stream_number, stream.access) { starts.push(:process(pid, may_cross)) }
  if node_fed_by(stream, may_cross) is some(node) { starts.push(node) }

  came_from = search(snapshot, pipes, far_ends, starts)
  prove every route: Route {
    if is_route(snapshot, pid, stream_number, may_cross, route) {
      came_from.has(node_on(route, may_cross, route.pids.size - 1))
    }
  } by {
    route_is_searched(
      snapshot,
      pid,
      stream_number,
      may_cross,
      route,
      came_from,
      route.pids.size - 1,
    )
  }

  exits_among(snapshot, pipes, came_from)
}

// Whichever way the stream could get to a process, all of that one's ways out are listed.
pub spec fn misses_nothing(
  snapshot: Snapshot,
  pid: Int,
  number: Int,
  across: Bool,
  found: [Exit],
) -> Bool {
  every route: Route {
    if is_route(snapshot, pid, number, across, route) {
      has_exits_of(snapshot, route.pids[route.pids.size - 1], found)
    }
  }
}

// Exits that have the same keys are the same entries, and either will do for a stream.
pub proof fn keys_suffice(
  snapshot: Snapshot,
  pid: Int,
  number: Int,
  across: Bool,
  own: [Exit],
  others: [Exit],
  keys: [EntryKey],
) {
  require misses_nothing(snapshot, pid, number, across, own)
  require are_keys_of(own, keys), are_keys_of(others, keys)
  require every exit in own { is_held(snapshot, exit) }
  require every exit in others { is_held(snapshot, exit) }

  claim are_same_entries(others, own)
  claim misses_nothing(snapshot, pid, number, across, others)
}

// Processes in order, with the index of the one that's reached across a socket or a terminal, if
// any.
pub spec data Route { pids: List<Int>, crossing: Int? }

// The stream gets to the route's first process, and each writes to something that the next reads.
pub spec fn is_route(
  snapshot: Snapshot,
  pid: Int,
  number: Int,
  across: Bool,
  route: Route,
) -> Bool {
  process = snapshot.get(pid) else return false
  stream = process.descriptors.get(number) else return false
  pids = route.pids
  pids.size > 0
    and (if route.crossing is some(at) { across and 0 <= at < pids.size })
    and ((pids[0] == pid and route.crossing != 0 and wiring.counts_as_reader(number, stream.access))
      or is_read_by(snapshot, stream, pids[0], route.crossing == 0))
    and every at in 1..pids.size {
      sends_to(snapshot, pids[at - 1], pids[at], route.crossing == at)
    }
}

spec fn sends_to(snapshot: Snapshot, writer: Int, reader: Int, crosses: Bool) -> Bool {
  snapshot.get(writer) is some(process)
    and any _, output in process.descriptors { is_read_by(snapshot, output, reader, crosses) }
}

spec fn is_read_by(snapshot: Snapshot, output: Descriptor, reader: Int, crosses: Bool) -> Bool {
  output.access.writes
    and snapshot.get(reader) is some(process)
    and any number, input in process.descriptors {
      wiring.counts_as_reader(number, input.access)
        and if crosses {
          output.target.kind is :socket | :terminal and is_far_end(output, input)
        } else {
          output.shares_pipe_with(input)
        }
    }
}

spec fn has_exits_of(snapshot: Snapshot, pid: Int, found: [Exit]) -> Bool {
  if snapshot.get(pid) is some(process) {
    every number, output in process.descriptors {
      if is_way_out(snapshot, number, output) {
        any exit in found { exit.stands_for(pid, number, output) }
      }
    }
  }
}

// A pipe that's read is only a way on, and an event queue that isn't a standard stream is no
// output.
spec fn is_way_out(snapshot: Snapshot, number: Int, output: Descriptor) -> Bool {
  (output.access.writes or output.access is :unknown)
    and (not output.is_end_of(output.target.identity) or is_open_ended(snapshot, output))
    and (output.target.kind is not :kernel_object or 0 <= number <= 2)
}

// An exit stands for its own descriptor, and for others that are known to be opened alike on its
// target.
spec fn Exit.stands_for(self, pid: Int, number: Int, output: Descriptor) -> Bool {
  @descriptor.target.is_same_place(output.target)
    and @descriptor.access == output.access
    and if output.target.kind is :unknown | :kernel_object or output.target.is_gateway {
      @route.last() == pid and @number == number
    }
}

// Both have the same places, opened alike, whatever the routes and their order.
pub spec fn are_same_entries(a: [Exit], b: [Exit]) -> Bool { covers(a, b) and covers(b, a) }

spec fn covers(found: [Exit], others: [Exit]) -> Bool {
  every other in others {
    other.route.last() is some(pid)
      and any exit in found { exit.stands_for(pid, other.number, other.descriptor) }
  }
}

// Gives each node that the starts lead to, nearest first, the node before it on a shortest route.
fn search(snapshot: Snapshot, pipes: Pipes, far_ends: FarEnds, starts: [Node]) -> Map<Node, Node> {
  proved require pipes.are_those_of(snapshot), far_ends.are_those_of(snapshot)

  claim every start in starts { result.has(start) }
  claim is_finished(snapshot, result)

  reached = graph.reachable(starts, node => next_nodes(snapshot, pipes, far_ends, node))
  var came_from = Map.of(starts, start => (start, start))
  for node in reached {
    invariant every each, _ in came_from { reached.has(each) }
    invariant every done in reached {
      every next: Node {
        if not _rest.has(done) and leads_to(snapshot, done, next) { came_from.has(next) }
      }
    }

    onward = next_nodes(snapshot, pipes, far_ends, node)
    for next in onward { _ = came_from.get_or_insert(next, node) }
  }

  came_from
}

fn exits_among(snapshot: Snapshot, pipes: Pipes, came_from: Map<Node, Node>) -> List<Exit> {
  proved require pipes.are_those_of(snapshot)

  claim every node, _ in came_from {
    if node is :process(pid, _) { has_exits_of(snapshot, pid, result) }
  }

  claim every exit in result { is_held(snapshot, exit) }

  var found = Map<EntryKey, Exit>()
  for node, _ in came_from {
    invariant every key, exit in found { is_filed_under(snapshot, key, exit) }
    invariant every done, _ in came_from {
      if not _rest.has(done) and done is :process(pid, _) { has_keys_of(snapshot, pid, found) }
    }

    :process(holder, _) = node else continue
    held = snapshot[holder].descriptors
    spec earlier = found
    for number, descriptor in held {
      invariant every key, _ in earlier { found.has(key) }
      invariant every done, output in held {
        if not _rest.has(done) and is_way_out(snapshot, done, output) {
          found.has(places.entry_key(holder, done, output))
        }
      }

      proof gaps_are_real(pipes, snapshot, holder, number, descriptor)
      if not is_exit(pipes, number, descriptor) { continue }
      key = places.entry_key(holder, number, descriptor)
      if found.has(key) { continue }
      found[key] = Exit { route: route_to(node, came_from), number, descriptor }
    }
  }

  found.values()
}

fn Exit.entry_key(self) -> EntryKey {
  places.entry_key(@route[@route.size - 1], @number, @descriptor)
}

// The order depends only on the keys, and means nothing.
pub fn sorted_keys(found: [Exit]) -> List<EntryKey> {
  claim are_keys_of(found, result)

  var keys = found.map(exit => exit.entry_key())
  keys.sort_with((a, b) => places.comes_before(a, b))
  keys
}

fn feeds_pipe(descriptor: Descriptor) -> Bool {
  descriptor.is_pipe_end() and descriptor.access.writes
}

fn is_exit(pipes: Pipes, number: Int, descriptor: Descriptor) -> Bool {
  if descriptor.target.kind is :kernel_object and not wiring.is_standard(number) { return false }
  if feeds_pipe(descriptor) { return pipes.gap(descriptor) is not none }
  descriptor.access.writes or descriptor.access is :unknown
}

fn next_nodes(snapshot: Snapshot, pipes: Pipes, far_ends: FarEnds, node: Node) -> List<Node> {
  claim if pipes.are_those_of(snapshot) and far_ends.are_those_of(snapshot) {
    every next: Node {
      if leads_to(snapshot, node, next) { result.has(next) }
    }
  }

  match node {
    :process(pid, may_cross) =>
      snapshot[pid].descriptors.filter_map((_, output) => node_fed_by(output, may_cross))
    :pipe(identity, may_cross) => pipes.readers(identity).map(pid => Node.process(pid, may_cross))
    :far_end(side) => far_ends.readers(side).map(pid => Node.process(pid, may_cross: false))
  }
}

fn node_fed_by(output: Descriptor, may_cross: Bool) -> Node? {
  if feeds_pipe(output) { return :pipe(output.target.identity, may_cross) }
  if may_cross { :far_end(try side_written_to(output)) } else { none }
}

// A starting node is one that came from itself.
fn route_to(end: Node, came_from: Map<Node, Node>) -> List<Int> {
  claim if end is :process(pid, _) { result.last() == pid }

  var route = List<Int>(), node = end
  loop {
    invariant if end is :process(pid, _) {
      if route.is_empty() { node == end } else { route[0] == pid }
    }

    if node is :process(pid, _) { route.push(pid) }
    if came_from[node] == node { return route.reversed() }
    node = came_from[node]
  }
}
