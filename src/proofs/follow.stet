// Lemmas that only follow.stet's own proofs use.
part of follow

// Following is never cut short for a stream that gets to a process.
proof fn routes_go_on(
  snapshot: Snapshot,
  pipes: Pipes,
  far_ends: FarEnds,
  pid: Int,
  number: Int,
  across: Bool,
  stream: Descriptor,
) {
  require pipes.are_those_of(snapshot), far_ends.are_those_of(snapshot)
  require snapshot.get(pid) is some(process) and process.descriptors.get(number) == stream

  claim every route: flow.Route {
    if flow.is_route(snapshot, pid, number, across, route) {
      goes_on(pipes, number, stream) or (across and has_reader_beyond(far_ends, stream))
    }
  }
}
