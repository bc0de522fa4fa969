// Terms and lemmas that only job.stet's own proofs use.
part of job

spec fn is_drawn(whole: Process, is_member: Bool, own_pipes: Set<Identity>) -> Bool {
  is_member or any _, end in whole.descriptors { is_end_among(end, own_pipes) }
}

spec fn is_drawn_as(whole: Process, is_member: Bool, own_pipes: Set<Identity>, part: Part) -> Bool {
  part.is_outside != is_member
    and part.process.is_part_of(whole)
    and every number, end in whole.descriptors {
      part.process.descriptors.has(number) == (is_member or is_end_among(end, own_pipes))
    }
}

spec fn are_distinct(parts: [Part]) -> Bool {
  every j in 0..parts.size {
    every i in 0..j { parts[i].process.pid != parts[j].process.pid }
  }
}

spec fn is_among(parts: [Part], part: Part) -> Bool {
  any each in parts { identical(each, part) }
}

spec fn share_a_pipe(a: Part, b: Part) -> Bool {
  any _, near in a.process.descriptors {
    any _, far in b.process.descriptors { near.shares_pipe_with(far) }
  }
}

spec fn is_joined(
  sets: graph.UnionFind,
  first_holders: Map<Identity, Size>,
  node: Int,
  end: Descriptor,
) -> Bool {
  if end.is_pipe_end() {
    first_holders.get(end.target.identity) is some(first)
      and sets.smallest_in_set(first) == sets.smallest_in_set(node)
  }
}

spec fn has_neighbors(parts: [Part], group: [Part]) -> Bool {
  every part in group {
    every other in parts {
      if share_a_pipe(part, other) { is_among(group, other) }
    }
  }
}

proof fn neighbors_hold_every_end(snapshot: Snapshot, parts: [Part], group: [Part]) {
  require has_every_end(snapshot, parts), has_neighbors(parts, group)
  require every part in group { is_among(parts, part) }

  claim has_every_end(snapshot, group)
}
