// Lemmas that only follow.stet's own proofs use.
part of follow

// Following is never cut short for a stream that gets to a process.
proof fn routes_go_on(snapshot: Snapshot, pipes: Pipes, pid: Int, number: Int, stream: Descriptor) {
  require pipes.are_those_of(snapshot)
  require snapshot.get(pid) is some(process) and process.descriptors.get(number) == stream

  claim every route: List<Int> {
    if flow.is_route(snapshot, pid, number, route) { goes_on(pipes, number, stream) }
  }
}
