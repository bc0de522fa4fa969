// Follows a stream through pipes. What a process reads may come out of any of its outputs.
part proofs/flow

import graph
import ./pipes { Pipes, gaps_are_real, is_open_ended }
import ./wiring { Access, Descriptor, Identity, Snapshot }

// Somewhere that data passes through.
type Place = process(Int) | pipe(Identity)

// An output that data leaves by. The route is the processes on a shortest way there, and the last
// of them holds the descriptor.
pub data Exit { route: List<Int>, number: Int, descriptor: Descriptor }

// What tells one exit from another: its target and how that's opened, or its process and number.
type Destination = target(Identity, Access) | descriptor(Int, Int)

// Where data can end up after it has gone through this stream of `pid`, nearest first.
// Each destination is there once for each way in which it's opened.
pub fn exits(snapshot: Snapshot, pipes: Pipes, pid: Int, stream_number: Int) -> List<Exit> {
  proved require pipes.are_those_of(snapshot)

  claim misses_nothing(snapshot, pid, stream_number, result)

  stream = snapshot[pid].descriptors[stream_number]
  var starts = List<Place>()
  if wiring.is_input(stream_number, stream.access) { starts.push(:process(pid)) }
  if feeds_pipe(stream) { starts.push(:pipe(stream.target.identity)) }

  came_from = search(snapshot, pipes, starts)
  prove every route: List<Int> {
    if is_route(snapshot, pid, stream_number, route) {
      came_from.has(:process(route[route.size - 1]))
    }
  } by {
    route_is_searched(snapshot, pid, stream_number, route, came_from, route.size - 1)
  }

  exits_among(snapshot, pipes, came_from)
}

// Whichever way pipes could carry the stream to a process, all of that one's ways out are listed.
spec fn misses_nothing(snapshot: Snapshot, pid: Int, number: Int, found: [Exit]) -> Bool {
  every route: List<Int> {
    if is_route(snapshot, pid, number, route) {
      has_exits_of(snapshot, route[route.size - 1], found)
    }
  }
}

// The stream gets to the first of these processes, and each writes to a pipe that the next reads.
pub spec fn is_route(snapshot: Snapshot, pid: Int, number: Int, route: [Int]) -> Bool {
  process = snapshot.get(pid) else return false
  stream = process.descriptors.get(number) else return false
  route.size > 0
    and ((route[0] == pid and wiring.counts_as_reader(number, stream.access))
      or is_read_by(snapshot, stream, route[0]))
    and every at in 1..route.size { pipes_into(snapshot, route[at - 1], route[at]) }
}

spec fn pipes_into(snapshot: Snapshot, writer: Int, reader: Int) -> Bool {
  snapshot.get(writer) is some(process)
    and any _, output in process.descriptors { is_read_by(snapshot, output, reader) }
}

spec fn is_read_by(snapshot: Snapshot, output: Descriptor, reader: Int) -> Bool {
  output.access.writes
    and snapshot.get(reader) is some(process)
    and any number, input in process.descriptors {
      wiring.counts_as_reader(number, input.access) and output.shares_pipe_with(input)
    }
}

spec fn has_exits_of(snapshot: Snapshot, pid: Int, found: [Exit]) -> Bool {
  if snapshot.get(pid) is some(process) {
    every number, output in process.descriptors {
      if is_way_out(snapshot, number, output) {
        any exit in found { exit.stands_for(pid, number, output) }
      }
    }
  }
}

// A pipe that's read is only a way on, and an event queue that isn't a standard stream is no
// output.
spec fn is_way_out(snapshot: Snapshot, number: Int, output: Descriptor) -> Bool {
  (output.access.writes or output.access is :unknown)
    and (not output.is_end_of(output.target.identity) or is_open_ended(snapshot, output))
    and (output.target.kind is not :kernel_object or 0 <= number <= 2)
}

// An exit stands for its own descriptor, and for others that are known to be opened alike on its
// target.
spec fn Exit.stands_for(self, pid: Int, number: Int, output: Descriptor) -> Bool {
  @descriptor.target.identity == output.target.identity
    and @descriptor.access == output.access
    and if output.target.kind is :unknown | :kernel_object or output.target.is_gateway {
      @route.last() == pid and @number == number
    }
}

// Gives each place that the starts lead to, nearest first, the place before it on a shortest route.
fn search(snapshot: Snapshot, pipes: Pipes, starts: [Place]) -> Map<Place, Place> {
  proved require pipes.are_those_of(snapshot)

  claim every start in starts { result.has(start) }
  claim is_finished(snapshot, result)

  reached = graph.reachable(starts, place => next_places(snapshot, pipes, place))
  var came_from = Map.of(starts, start => (start, start))
  for place in reached {
    invariant every start in starts { came_from.has(start) }
    invariant every each, _ in came_from { reached.has(each) }
    invariant every done in reached {
      every next: Place {
        if not _rest.has(done) and leads_to(snapshot, done, next) { came_from.has(next) }
      }
    }

    onward = next_places(snapshot, pipes, place)
    prove every next in onward { reached.has(next) }
    for next in onward { _ = came_from.get_or_insert(next, place) }
  }

  came_from
}

fn exits_among(snapshot: Snapshot, pipes: Pipes, came_from: Map<Place, Place>) -> List<Exit> {
  proved require pipes.are_those_of(snapshot)

  claim every place, _ in came_from {
    if place is :process(pid) { has_exits_of(snapshot, pid, result) }
  }

  var found = Map<Destination, Exit>()
  for place, _ in came_from {
    invariant every key, exit in found { is_filed_under(snapshot, key, exit) }
    invariant every done, _ in came_from {
      if not _rest.has(done) and done is :process(pid) { has_destinations_of(snapshot, pid, found) }
    }

    :process(holder) = place else continue
    held = snapshot[holder].descriptors
    spec earlier = found
    for number, descriptor in held {
      invariant every key, exit in found { is_filed_under(snapshot, key, exit) }
      invariant every key, _ in earlier { found.has(key) }
      invariant every done, output in held {
        if not _rest.has(done) and is_way_out(snapshot, done, output) {
          found.has(destination_of(holder, done, output))
        }
      }

      proof gaps_are_real(pipes, snapshot, holder, number, descriptor)
      key = destination_of(holder, number, descriptor)
      if not is_exit(pipes, number, descriptor) or found.has(key) { continue }
      found[key] = Exit { route: route_to(place, came_from), number, descriptor }
    }
  }

  found.values()
}

// What couldn't be examined has no identity, and most of the kernel's objects have the same one.
// A gateway has one identity for all the places that it leads to.
fn destination_of(pid: Int, number: Int, output: Descriptor) -> Destination {
  if output.target.kind is :unknown | :kernel_object or output.target.is_gateway {
    return :descriptor(pid, number)
  }

  :target(output.target.identity, output.access)
}

fn feeds_pipe(descriptor: Descriptor) -> Bool {
  descriptor.is_pipe_end() and descriptor.access.writes
}

fn is_exit(pipes: Pipes, number: Int, descriptor: Descriptor) -> Bool {
  if descriptor.target.kind is :kernel_object and not wiring.is_standard(number) { return false }
  if feeds_pipe(descriptor) { return pipes.gap(descriptor) is not none }
  descriptor.access.writes or descriptor.access is :unknown
}

fn next_places(snapshot: Snapshot, pipes: Pipes, place: Place) -> List<Place> {
  claim if pipes.are_those_of(snapshot) {
    every next: Place {
      if leads_to(snapshot, place, next) { result.has(next) }
    }
  }

  match place {
    :process(pid) => snapshot[pid].descriptors.filter_map((_, descriptor) => {
      if feeds_pipe(descriptor) { Place.pipe(descriptor.target.identity) } else { none }
    })
    :pipe(identity) => pipes.readers(identity).map(pid => Place.process(pid))
  }
}

// A starting place is one that came from itself.
fn route_to(end: Place, came_from: Map<Place, Place>) -> List<Int> {
  claim if end is :process(pid) { result.last() == pid }

  var route = List<Int>(), place = end
  loop {
    invariant if end is :process(pid) {
      if route.is_empty() { place == end } else { route[0] == pid }
    }

    if place is :process(pid) { route.push(pid) }
    if came_from[place] == place { return route.reversed() }
    place = came_from[place]
  }
}
