// Terms and lemmas that only flow.stet's own proofs use.
part of flow

spec fn leads_to(snapshot: Snapshot, node: Node, next: Node) -> Bool {
  match (node, next) {
    (:process(pid, before), :pipe(pipe, after)) => before == after
      and snapshot.get(pid) is some(process)
      and any _, end in process.descriptors { end.is_end_of(pipe) and end.access.writes }
    (:pipe(pipe, before), :process(pid, after)) => before == after
      and snapshot.get(pid) is some(process)
      and any number, end in process.descriptors {
        end.is_end_of(pipe) and wiring.counts_as_reader(number, end.access)
      }
    (:process(pid, true), :far_end(side)) => snapshot.get(pid) is some(process)
      and any _, end in process.descriptors { side_written_to(end) == side }
    (:far_end(side), :process(pid, false)) => far_ends.holds(snapshot, pid, side, as_reader: true)
    else => false
  }
}

spec fn is_finished(snapshot: Snapshot, came_from: Map<Node, Node>) -> Bool {
  every node, _ in came_from {
    every next: Node {
      if leads_to(snapshot, node, next) { came_from.has(next) }
    }
  }
}

spec fn is_filed_under(snapshot: Snapshot, key: EntryKey, exit: Exit) -> Bool {
  is_held(snapshot, exit)
    and exit.route.last() is some(pid)
    and key == places.entry_key(pid, exit.number, exit.descriptor)
}

pub spec fn is_held(snapshot: Snapshot, exit: Exit) -> Bool {
  exit.route.last() is some(pid)
    and snapshot.get(pid) is some(process)
    and process.descriptors.get(exit.number) == exit.descriptor
}

pub spec fn are_keys_of(found: [Exit], keys: [EntryKey]) -> Bool {
  (every exit in found {
    any each in keys { exit.has_key(each) }
  })
    and every each in keys {
      any exit in found { exit.has_key(each) }
    }
}

spec fn Exit.has_key(self, key: EntryKey) -> Bool {
  @route.last() is some(pid) and key == places.entry_key(pid, @number, @descriptor)
}

spec fn has_keys_of(snapshot: Snapshot, pid: Int, found: Map<EntryKey, Exit>) -> Bool {
  if snapshot.get(pid) is some(process) {
    every number, output in process.descriptors {
      if is_way_out(snapshot, number, output) { found.has(places.entry_key(pid, number, output)) }
    }
  }
}

spec fn may_still_cross(route: Route, across: Bool, at: Int) -> Bool {
  across and not (route.crossing is some(crossing) and crossing <= at)
}

spec fn node_on(route: Route, across: Bool, at: Int) -> Node {
  require 0 <= at < route.pids.size

  :process(route.pids[at], may_still_cross(route, across, at))
}

// A search that starts where the stream goes, and leaves no step untaken, covers every route.
proof fn route_is_searched(
  snapshot: Snapshot,
  pid: Int,
  number: Int,
  across: Bool,
  route: Route,
  came_from: Map<Node, Node>,
  at: Int,
) {
  require is_route(snapshot, pid, number, across, route), 0 <= at < route.pids.size
  require snapshot.get(pid) is some(process)
    and process.descriptors.get(number) is some(stream)
    and (not wiring.is_input(number, stream.access) or came_from.has(:process(pid, across)))
    and if node_fed_by(stream, across) is some(node) { came_from.has(node) }
  require is_finished(snapshot, came_from)

  claim came_from.has(node_on(route, across, at))

  reader = route.pids[at]
  crosses = route.crossing == at
  if at > 0 {
    may_cross = may_still_cross(route, across, at - 1)
    route_is_searched(snapshot, pid, number, across, route, came_from, at - 1)
    prove every _, output in snapshot[route.pids[at - 1]].descriptors {
      if is_read_by(snapshot, output, reader, crosses) { came_from.has(node_on(route, across, at)) }
    } by {
      prove node_fed_by(output, may_cross) is some(node)
        and leads_to(snapshot, node_on(route, across, at - 1), node)
      reader_is_searched(snapshot, output, may_cross, reader, crosses, came_from)
    }
  }
}

proof fn reader_is_searched(
  snapshot: Snapshot,
  output: Descriptor,
  may_cross: Bool,
  reader: Int,
  crosses: Bool,
  came_from: Map<Node, Node>,
) {
  require is_finished(snapshot, came_from), may_cross or not crosses

  claim if is_read_by(snapshot, output, reader, crosses) {
    node_fed_by(output, may_cross) is some(node)
      and leads_to(snapshot, node, :process(reader, may_cross and not crosses))
      and if came_from.has(node) { came_from.has(:process(reader, may_cross and not crosses)) }
  }
}
