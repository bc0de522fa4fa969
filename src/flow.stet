// Follows a stream through pipes. What a process reads may come out of any of its outputs.
import graph
import ./pipes { Pipes }
import ./wiring { Access, Descriptor, Identity, Snapshot }

// Somewhere that data passes through.
type Place = process(Int) | pipe(Identity)

// An output that data leaves by. The route is the processes on a shortest way there, and the last
// of them holds the descriptor.
pub data Exit { route: List<Int>, number: Int, descriptor: Descriptor }

// What tells one exit from another: its target and how that's opened, or its process and number.
type Destination = target(Identity, Access) | descriptor(Int, Int)

// Where data can end up after it has gone through this stream of `pid`, nearest first.
// Each destination is there once for each way in which it's opened.
pub fn exits(snapshot: Snapshot, pipes: Pipes, pid: Int, stream_number: Int) -> List<Exit> {
  stream = snapshot[pid].descriptors[stream_number]
  var starts = List<Place>()
  if is_input(stream_number, stream) { starts.push(:process(pid)) }
  if feeds_pipe(stream) { starts.push(:pipe(stream.target.identity)) }

  var came_from = Map.of(starts, start => (start, start))
  var listed = Set<Destination>(), found = List<Exit>()
  for place in graph.reachable(starts, place => next_places(snapshot, pipes, place)) {
    for next in next_places(snapshot, pipes, place) { _ = came_from.get_or_insert(next, place) }
    :process(holder) = place else continue
    for number, descriptor in snapshot[holder].descriptors {
      key = destination_of(holder, number, descriptor)
      if not is_exit(pipes, number, descriptor) or listed.has(key) { continue }
      listed.add(key)
      found.push(Exit { route: route_to(place, came_from), number, descriptor })
    }
  }

  found
}

// Whether following a stream leads into the process that holds it. A socket or a log is often open
// for reading too, but only a pipe carries what stdout or stderr writes back to its holder.
pub fn is_input(number: Int, stream: Descriptor) -> Bool {
  is_output = number is 1 | 2 and stream.access.writes
  stream.access.reads and (not is_output or stream.is_pipe_end())
}

// What couldn't be examined has no identity, and most of the kernel's objects have the same one.
fn destination_of(pid: Int, number: Int, output: Descriptor) -> Destination {
  if output.target.kind is :unknown | :kernel_object { return :descriptor(pid, number) }
  :target(output.target.identity, output.access)
}

fn feeds_pipe(descriptor: Descriptor) -> Bool {
  descriptor.is_pipe_end() and descriptor.access.writes
}

fn is_exit(pipes: Pipes, number: Int, descriptor: Descriptor) -> Bool {
  if descriptor.target.kind is :kernel_object and not wiring.is_standard(number) { return false }
  if feeds_pipe(descriptor) { return pipes.gap(descriptor) is not none }
  descriptor.access.writes or descriptor.access is :unknown
}

fn next_places(snapshot: Snapshot, pipes: Pipes, place: Place) -> List<Place> {
  match place {
    :process(pid) => snapshot[pid].descriptors.filter_map((_, descriptor) => {
      if feeds_pipe(descriptor) { Place.pipe(descriptor.target.identity) } else { none }
    })
    :pipe(identity) => pipes.readers(identity).map(pid => Place.process(pid))
  }
}

// A starting place is one that came from itself.
fn route_to(end: Place, came_from: Map<Place, Place>) -> List<Int> {
  var route = List<Int>(), place = end
  loop {
    if place is :process(pid) { route.push(pid) }
    if came_from[place] == place { return route.reversed() }
    place = came_from[place]
  }
}
