// Decides which processes make up a job, and sorts them into groups that pipes connect.
import graph
import ./pipes { Pipes }
import ./wiring { Identity, Process, Snapshot }

// A process as it's drawn. One that's outside the job is only there because it holds an end of
// one of the job's pipes, and it has no other descriptors.
pub data Part { process: Process, is_outside: Bool = false }

// Every end of a pipe is in the same group. Writers come before their readers, loops aside.
pub type Group = List<Part>

pub fn groups(snapshot: Snapshot, pipes: Pipes, named: [Int]) -> List<Group> {
  connected(parts(snapshot, members(snapshot, pipes, named)))
}

// The named processes and their descendants, in order.
pub fn family(snapshot: Snapshot, named: [Int]) -> List<Int> {
  children = children_in(snapshot)
  graph.reachable(named, pid => children[pid]).keys().sorted()
}

fn members(snapshot: Snapshot, pipes: Pipes, named: [Int]) -> Set<Int> {
  children = children_in(snapshot)
  graph.reachable(named, pid => children[pid] + partners(snapshot, pipes, pid))
}

fn children_in(snapshot: Snapshot) -> Map<Int, List<Int>> {
  var children = Map.of(snapshot.keys(), pid => (pid, List<Int>()))
  for pid, process in snapshot {
    if edit children.get(process.parent) is some(siblings) { siblings.push(pid) }
  }

  children
}

// Those at the far ends of a process's pipes. Its ancestors are left out, since one that collects
// its output is usually a supervisor or a login server, which runs other jobs too.
fn partners(snapshot: Snapshot, pipes: Pipes, pid: Int) -> List<Int> {
  ancestors = graph.reachable([pid], each => {
    if snapshot.get(each) is some(process) { [process.parent] } else { [] }
  })

  var found = List<Int>()
  for _, near in snapshot[pid].descriptors {
    for far in pipes.ends(near) {
      is_opposite =
        (near.access.writes and far.access.reads) or (near.access.reads and far.access.writes)
      if is_opposite and not ancestors.has(far.pid) { found.push(far.pid) }
    }
  }

  found
}

fn parts(snapshot: Snapshot, members: Set<Int>) -> List<Part> {
  var own_pipes = Set<Identity>()
  for pid in members {
    for _, descriptor in snapshot[pid].descriptors {
      if descriptor.is_pipe_end() { own_pipes.add(descriptor.target.identity) }
    }
  }

  snapshot.filter_map((pid, process) => {
    if members.has(pid) { return Part { process } }
    descriptors = process.descriptors.filter(
      (_, descriptor) => descriptor.is_pipe_end() and own_pipes.has(descriptor.target.identity)
    )
    if descriptors.is_empty() { return none }
    Part { process: Process { ..process, descriptors }, is_outside: true }
  })
}

fn connected(parts: [Part]) -> List<Group> {
  sources = upstream_graph(parts)
  components = sources.connected_components()
  var found = List.filled(components.count, List<Part>())

  // allow(slow-guard): it checks each start once, which costs less than the search.
  for node in sources.postorder(List.filled_by(parts.size, node => node)) {
    if parts.get(node) is some(part) { found[components.labels[node]].push(part) }
  }

  found
}

// Has a node for each part and then one for each pipe, with edges against the flow of data.
fn upstream_graph(parts: [Part]) -> graph.Graph {
  var pipe_nodes = Map<Identity, Int>(), edges = List<(Int, Int)>()
  for node, part in parts {
    for _, descriptor in part.process.descriptors {
      if not descriptor.is_pipe_end() { continue }
      pipe = pipe_nodes.get_or_insert(descriptor.target.identity, parts.size + pipe_nodes.size)
      if descriptor.access.reads { edges.push((node, pipe)) }
      if descriptor.access.writes { edges.push((pipe, node)) }
    }
  }

  graph.Graph.from_edges(parts.size + pipe_nodes.size, edges) else panic("over 2^30 pipe ends")
}
