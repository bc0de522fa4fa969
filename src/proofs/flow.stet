// Terms and lemmas that only flow.stet's own proofs use.
part of flow

spec fn leads_to(snapshot: Snapshot, place: Place, next: Place) -> Bool {
  match (place, next) {
    (:process(pid), :pipe(pipe)) => snapshot.get(pid) is some(process)
      and any _, end in process.descriptors { end.is_end_of(pipe) and end.access.writes }
    (:pipe(pipe), :process(pid)) => snapshot.get(pid) is some(process)
      and any number, end in process.descriptors {
        end.is_end_of(pipe) and wiring.counts_as_reader(number, end.access)
      }
    else => false
  }
}

spec fn is_finished(snapshot: Snapshot, came_from: Map<Place, Place>) -> Bool {
  every place, _ in came_from {
    every next: Place {
      if leads_to(snapshot, place, next) { came_from.has(next) }
    }
  }
}

spec fn is_filed_under(snapshot: Snapshot, key: Destination, exit: Exit) -> Bool {
  exit.route.last() is some(pid)
    and snapshot.get(pid) is some(process)
    and process.descriptors.get(exit.number) == exit.descriptor
    and key == destination_of(pid, exit.number, exit.descriptor)
}

spec fn has_destinations_of(snapshot: Snapshot, pid: Int, found: Map<Destination, Exit>) -> Bool {
  if snapshot.get(pid) is some(process) {
    every number, output in process.descriptors {
      if is_way_out(snapshot, number, output) { found.has(destination_of(pid, number, output)) }
    }
  }
}

// A search that starts where the stream goes, and leaves no step untaken, covers every route.
proof fn route_is_searched(
  snapshot: Snapshot,
  pid: Int,
  number: Int,
  route: [Int],
  came_from: Map<Place, Place>,
  at: Int,
) {
  require is_route(snapshot, pid, number, route), 0 <= at < route.size
  require snapshot.get(pid) is some(process)
    and process.descriptors.get(number) is some(stream)
    and (not wiring.is_input(number, stream.access) or came_from.has(:process(pid)))
    and (not feeds_pipe(stream) or came_from.has(:pipe(stream.target.identity)))
  require is_finished(snapshot, came_from)

  claim came_from.has(:process(route[at]))

  if at > 0 {
    writer = route[at - 1]
    route_is_searched(snapshot, pid, number, route, came_from, at - 1)
    prove every _, output in snapshot[writer].descriptors {
      if is_read_by(snapshot, output, route[at]) { came_from.has(:process(route[at])) }
    } by {
      prove leads_to(snapshot, :process(writer), :pipe(output.target.identity))
      reader_is_searched(snapshot, output, route[at], came_from)
    }
  }
}

proof fn reader_is_searched(
  snapshot: Snapshot,
  output: Descriptor,
  reader: Int,
  came_from: Map<Place, Place>,
) {
  require is_finished(snapshot, came_from)

  claim if is_read_by(snapshot, output, reader) and came_from.has(:pipe(output.target.identity)) {
    came_from.has(:process(reader))
  }
}
