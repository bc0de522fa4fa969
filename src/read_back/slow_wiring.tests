// A slow model of how a generated job is wired, and of which processes belong to it. It shares no
// code with the program.
import ../wiring { Process }
import ./facts { Fact, ends_of, joined }
import ./jobs { Thing, far_thing, stage_of, thing_of }

pub fn facts_about(processes: [Process]) -> List<Fact> {
  var linked = List<(Fact, Int?)>()
  for each in processes.filter(each => each.state is :visible) {
    for number in 0..=4 {
      held = each.descriptors.get(number) else {
        if number < 3 { linked.push((Fact { pid: each.pid, number }, none)) }
        continue
      }

      holders = Set.of(far_descriptors(processes, each.pid, number).map(far => far.0)).keys()
      fact = Fact {
        pid: each.pid,
        number,
        access: held.access,
        kind: held.target.kind,
        path: held.target.name,
        is_deleted: held.target.is_deleted,
        is_open_ended: thing_of(held) is :client | :left | :right
          and held.access is not :neither
          and holders.is_empty(),
        far_end: holders.first_items(3).map(pid => "p pid {pid}").join(", ")
          + (if holders.size == 4 { " and 1 more" } else { "" }),
      }

      linked.push((fact, if fact.is_pipe_end() { Int(held.target.identity.inode) } else { none }))
    }
  }

  facts = joined(linked)
  facts.map(fact => {
    ends = ends_of(fact, facts)
    is_joined = ends.any(writer => ends.any(reader => writer.feeds(reader)))
    Fact {
      ..fact,
      is_open_ended: if fact.is_pipe_end() { not is_joined } else { fact.is_open_ended },
    }
  })
}

// Whether these are the two ends of their pipe, as README.md defines that.
fn Fact.feeds(self, reader: Fact) -> Bool {
  are_copies = @pid == reader.pid and @reads() and reader.writes()
  @writes() and reader.takes_in() and (not are_copies or (@number is 1 | 2 and reader.number == 0))
}

// The pid and the number of each descriptor on this one's far end.
pub fn far_descriptors(processes: [Process], pid: Int, number: Int) -> List<(Int, Int)> {
  var matchable = Map<(Int, Int), Thing>()
  for each in processes {
    for held_as, held in each.descriptors {
      is_foreign = each.has_other_mounts and thing_of(held) is :terminal | :master
      if held.access is not :neither and not is_foreign {
        matchable[(each.pid, held_as)] = thing_of(held)
      }
    }
  }

  near = matchable.get((pid, number)) else return []
  matchable.filter((_, thing) => far_thing(near) == thing).keys()
}

pub fn is_housekeeping(fact: Fact) -> Bool {
  is_pipe_to_itself = fact.kind == :pipe
    and not fact.is_open_ended
    and fact.ends.all(((pid, number)) => pid == fact.pid and number > 2)
  fact.number > 2
    and (fact.access == :neither
      or fact.kind is some(:folder | :kernel_object)
      or is_pipe_to_itself)
}

// A job as NOTES.md defines it.
pub fn slow_job(processes: [Process], facts: [Fact], named: Int) -> Set<Int> {
  var members = Set.of([named])
  for _ in processes {
    members.extend(processes.filter(each => members.has(each.parent)).map(each => each.pid))
    for near in facts.filter(fact => members.has(fact.pid)) {
      for far in ends_of(near, facts) {
        is_opposite = (near.writes() and far.reads()) or (near.reads() and far.writes())
        if is_opposite and not is_ancestor(processes, far.pid, near.pid) { members.add(far.pid) }
      }
    }
  }

  members
}

pub fn is_ancestor(processes: [Process], ancestor: Int, pid: Int) -> Bool {
  var current = pid
  for _ in processes {
    current = processes.get(stage_of(current))?.parent else return false
    if current == ancestor { return true }
  }

  false
}
