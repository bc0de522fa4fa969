// Decides which processes make up a job, and sorts them into groups that pipes connect.
part proofs/job

import graph
import ./pipes { Pipes }
import ./wiring { Descriptor, Identity, Process, Snapshot }

// A process as it's drawn. One that's outside the job is only there because it holds an end of
// one of the job's pipes, and it has no other descriptors.
pub data Part { process: Process, is_outside: Bool = false }

// Every end of a pipe is in the same group. Writers come before their readers, loops aside.
pub type Group = List<Part>

pub fn groups(snapshot: Snapshot, pipes: Pipes, named: [Int]) -> List<Group> {
  proved require wiring.is_keyed_by_pid(snapshot)

  claim every group in result { is_taken_from(snapshot, group) }
  claim every group in result { has_every_end(snapshot, group) }

  // Each of the job's processes is in exactly one group, once.
  claim every pid in named { has_member(result, pid) }
  claim every pid in members(snapshot, pipes, named) { has_member(result, pid) }
  claim has_nobody_twice(result)

  all = parts(snapshot, members(snapshot, pipes, named))
  found = connected(all)
  prove every group in found { has_every_end(snapshot, group) } by {
    neighbors_hold_every_end(snapshot, all, group)
  }

  found
}

// Each part is a process of the snapshot, and one that's in the job has all of its descriptors.
pub spec fn is_taken_from(snapshot: Snapshot, parts: [Part]) -> Bool {
  every part in parts {
    snapshot.get(part.process.pid) is some(whole)
      and part.process.is_part_of(whole)
      and (part.is_outside or whole.is_part_of(part.process))
  }
}

// Whoever holds an end of one of these parts' pipes is among them, with that end.
pub spec fn has_every_end(snapshot: Snapshot, parts: [Part]) -> Bool {
  every part in parts {
    every _, near in part.process.descriptors {
      every pid, holder in snapshot {
        every number, far in holder.descriptors {
          if near.shares_pipe_with(far) {
            any other in parts {
              other.process.pid == pid and other.process.descriptors.get(number) == far
            }
          }
        }
      }
    }
  }
}

spec fn has_member(groups: [Group], pid: Int) -> Bool {
  any group in groups {
    any part in group { part.process.pid == pid and not part.is_outside }
  }
}

spec fn has_nobody_twice(groups: [Group]) -> Bool {
  every g, first in groups {
    every h, second in groups {
      every i, a in first {
        every j, b in second {
          if a.process.pid == b.process.pid { g == h and i == j }
        }
      }
    }
  }
}

// The named processes and their descendants, in order.
pub fn family(snapshot: Snapshot, named: [Int]) -> List<Int> {
  claim every pid in named { result.has(pid) }
  claim every pid in result { result.count(each => each == pid) == 1 }

  children = children_in(snapshot)
  graph.reachable(named, pid => children[pid]).keys().sorted()
}

fn members(snapshot: Snapshot, pipes: Pipes, named: [Int]) -> Set<Int> {
  children = children_in(snapshot)
  graph.reachable(named, pid => children[pid] + partners(snapshot, pipes, pid))
}

fn children_in(snapshot: Snapshot) -> Map<Int, List<Int>> {
  var children = Map.of(snapshot.keys(), pid => (pid, List<Int>()))
  for pid, process in snapshot {
    if edit children.get(process.parent) is some(siblings) { siblings.push(pid) }
  }

  children
}

// Those that read what a process writes to a pipe, or write what it reads from one. Its ancestors
// are left out, since one that collects its output is usually a supervisor or a login server, which
// runs other jobs too.
fn partners(snapshot: Snapshot, pipes: Pipes, pid: Int) -> List<Int> {
  ancestors = graph.reachable([pid], each => {
    if snapshot.get(each) is some(process) { [process.parent] } else { [] }
  })

  var found = List<Int>()
  for _, near in snapshot[pid].descriptors {
    for far in pipes.ends(near) {
      is_opposite =
        (near.access.writes and far.access.reads) or (near.access.reads and far.access.writes)
      if is_opposite and not ancestors.has(far.pid) { found.push(far.pid) }
    }
  }

  found
}

fn parts(snapshot: Snapshot, members: Set<Int>) -> List<Part> {
  proved require wiring.is_keyed_by_pid(snapshot)

  claim is_taken_from(snapshot, result)
  claim has_every_end(snapshot, result)
  claim every pid in members {
    any part in result { part.process.pid == pid and not part.is_outside }
  }

  claim are_distinct(result)

  own_pipes = pipes_held(snapshot, members)
  var found = List<Part>()
  for pid, process in snapshot {
    invariant every part in found {
      not _rest.has(part.process.pid)
        and snapshot.get(part.process.pid) is some(whole)
        and is_drawn_as(whole, members.has(whole.pid), own_pipes, part)
    }

    invariant every each, whole in snapshot {
      if not _rest.has(each) and is_drawn(whole, members.has(each), own_pipes) {
        any part in found { part.process.pid == each }
      }
    }

    invariant are_distinct(found)

    if part_for(process, members.has(pid), own_pipes) is some(part) { found.push(part) }
  }

  found
}

fn part_for(process: Process, is_member: Bool, own_pipes: Set<Identity>) -> Part? {
  claim if result is some(part) {
    is_drawn_as(process, is_member, own_pipes, part)
  } else {
    not is_drawn(process, is_member, own_pipes)
  }

  if is_member { return Part { process } }
  descriptors = process.descriptors.filter((_, descriptor) => is_end_among(descriptor, own_pipes))
  if descriptors.is_empty() { return none }
  Part { process: Process { ..process, descriptors }, is_outside: true }
}

fn is_end_among(descriptor: Descriptor, pipes: Set<Identity>) -> Bool {
  descriptor.is_pipe_end() and pipes.has(descriptor.target.identity)
}

fn pipes_held(snapshot: Snapshot, holders: Set<Int>) -> Set<Identity> {
  claim every pid in holders {
    snapshot.get(pid) is some(process) and every _, end in process.descriptors {
      if end.is_pipe_end() { result.has(end.target.identity) }
    }
  }

  var held = Set<Identity>()
  for pid in holders {
    for _, descriptor in snapshot[pid].descriptors {
      if descriptor.is_pipe_end() { held.add(descriptor.target.identity) }
    }
  }

  held
}

fn connected(parts: [Part]) -> List<Group> {
  proved require are_distinct(parts)

  claim every group in result {
    every part in group { is_among(parts, part) }
  }

  claim every part in parts {
    any group in result { is_among(group, part) }
  }

  claim has_nobody_twice(result)
  claim every group in result { has_neighbors(parts, group) }

  grouped_indexes(parts).map(nodes => nodes.map(node => parts[node]))
}

// Groups are in the order of their lowest indexes, since the search for the order starts from each
// in turn.
fn grouped_indexes(parts: [Part]) -> List<List<Int>> {
  claim every nodes in result {
    every node in nodes { 0 <= node < parts.size }
  }

  claim every node in 0..parts.size {
    any nodes in result { nodes.has(node) }
  }

  claim every g, first in result {
    every h, second in result {
      every i, a in first {
        every j, b in second {
          if a == b { g == h and i == j }
        }
      }
    }
  }

  claim every nodes in result {
    every node in nodes {
      every other in 0..parts.size {
        if share_a_pipe(parts[node], parts[other]) { nodes.has(other) }
      }
    }
  }

  labels = group_labels(parts)
  by_label = flow_order(parts).group_by(node => labels[node])

  // An index comes once within its group, and no other group has its label.
  prove every label, nodes in by_label {
    every j, node in nodes {
      labels[node] == label and every i in 0..j { nodes[i] != node }
    }
  }

  by_label.values()
}

// Gives each part a number that it shares with those that pipes connect it to.
fn group_labels(parts: [Part]) -> List<Size> {
  claim result.size == parts.size
  claim every i in 0..parts.size {
    every j in 0..parts.size {
      if share_a_pipe(parts[i], parts[j]) { result[i] == result[j] }
    }
  }

  var sets = graph.UnionFind.new(), first_holders = Map<Identity, Size>()
  for node, part in parts {
    invariant every i in 0..node {
      every _, end in parts[i].process.descriptors { is_joined(sets, first_holders, i, end) }
    }

    for _, descriptor in part.process.descriptors {
      invariant every i in 0..node {
        every _, end in parts[i].process.descriptors { is_joined(sets, first_holders, i, end) }
      }

      invariant every number, end in part.process.descriptors {
        _rest.has(number) or is_joined(sets, first_holders, node, end)
      }

      if not descriptor.is_pipe_end() { continue }
      _ = sets.union(node, first_holders.get_or_insert(descriptor.target.identity, node))
    }
  }

  sets.labels(parts.size)
}

// The parts' indexes, with writers before their readers.
fn flow_order(parts: [Part]) -> List<Int> {
  claim every node in result { 0 <= node < parts.size }
  claim every node in 0..parts.size { result.has(node) }
  claim every j in 0..result.size {
    every i in 0..j { result[i] != result[j] }
  }

  starts = List.filled_by(parts.size, node => node)

  // allow(slow-guard): it checks each start once, which costs less than the search.
  nodes = upstream_graph(parts).postorder(starts)

  // The Set shows the proof that no part comes twice, which postorder's claims don't say.
  Set.of(nodes.map(node => Int(node)).filter(node => node < parts.size)).keys()
}

// Has a node for each part and then one for each pipe, with edges against the flow of data.
fn upstream_graph(parts: [Part]) -> graph.Graph {
  var pipe_nodes = Map<Identity, Int>(), edges = List<(Int, Int)>()
  for node, part in parts {
    for _, descriptor in part.process.descriptors {
      if not descriptor.is_pipe_end() { continue }
      pipe = pipe_nodes.get_or_insert(descriptor.target.identity, parts.size + pipe_nodes.size)
      if descriptor.access.reads { edges.push((node, pipe)) }
      if descriptor.access.writes { edges.push((pipe, node)) }
    }
  }

  graph.Graph.from_edges(parts.size + pipe_nodes.size, edges) else panic("over 2^30 pipe ends")
}
