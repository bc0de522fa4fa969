// A slow model of where a generated job's streams go, and of which can share an answer. It shares
// no code with the program.
import ../wiring { Process }
import ./facts { Fact, ends_of }
import ./jobs { Thing, stage_of, thing_of }
import ./slow_wiring { far_descriptors }

pub fn slow_entries(
  processes: [Process],
  facts: [Fact],
  pid: Int,
  number: Int,
  across: Bool,
) -> Set<(Thing, Fact)> {
  stream = facts.first_where(fact => fact.pid == pid and fact.number == number) else return Set()
  outputs = if across {
    reached = slow_routes(processes, facts, stream).join([])
    facts.filter(fact => reached.has(fact.pid) and fact.is_way_out())
  } else {
    slow_search(facts, stream)
  }

  Set.of(outputs.map(output => entry_of(processes, output)))
}

// The outputs that a stream can end up in.
fn slow_search(facts: [Fact], stream: Fact) -> List<Fact> {
  // Following stops at once if stdout or stderr writes to anything but a pipe.
  if stream.number is 1 | 2 and stream.writes() and not stream.is_pipe_end() { return [] }

  outputs = facts.filter(fact => fact.writes() or fact.access == :unknown)
  var reached = Set<Int>()
  if stream.takes_in() { reached.add(stream.pid) }
  for _ in 0..4 {
    reached.extend(
      readers_of(outputs.filter(each => each == stream or reached.has(each.pid)), facts)
    )
  }

  outputs.filter(each => reached.has(each.pid) and each.is_way_out())
}

// Every route through pipes and at most one socket or terminal. None visits a process twice on the
// same side of its crossing.
pub fn slow_routes(processes: [Process], facts: [Fact], stream: Fact) -> List<List<Int>> {
  var routes = hops(processes, facts, stream, false).map(hop => List.filled(1, hop))
  if stream.takes_in() { routes.push_unique([(stream.pid, false)]) }

  var done = List<List<Int>>()
  while routes.pop() is some(route) {
    (pid, has_crossed) = route[route.size - 1]
    outputs = facts.filter(fact => fact.pid == pid)
    for hop in Set.of(outputs.flat_map(output => hops(processes, facts, output, has_crossed))) {
      if not route.has(hop) { routes.push(route + [hop]) }
    }

    done.push(route.map(hop => hop.0))
  }

  done
}

// Each process that hears an output, and whether the stream has crossed by then.
fn hops(processes: [Process], facts: [Fact], output: Fact, has_crossed: Bool) -> List<(Int, Bool)> {
  if has_crossed or not output.writes() or output.kind is not some(:socket | :terminal) {
    return readers_of([output], facts).map(pid => (pid, has_crossed))
  }

  beyond = far_descriptors(processes, output.pid, output.number)
  facts
    .filter(far => beyond.has((far.pid, far.number)) and far.takes_in())
    .map(far => (far.pid, true))
}

pub fn readers_of(outputs: [Fact], facts: [Fact]) -> List<Int> {
  ends = outputs.filter(each => each.writes()).flat_map(output => ends_of(output, facts))
  ends.filter(end => end.takes_in()).map(end => end.pid)
}

// Outputs share an entry just if this is the same for both.
pub fn entry_of(processes: [Process], output: Fact) -> (Thing, Fact) {
  thing = thing_of(processes[stage_of(output.pid)].descriptors[output.number])
  if thing is :unknown | :events | :master { return (thing, output) }
  is_deleted = thing.kind is :file and output.is_deleted
  (thing, Fact { pid: 0, number: 0, access: output.access, is_deleted })
}

// Whether both are known to have this stream on one place, opened alike.
pub fn share_a_stream(first: Process, second: Process, number: Int) -> Bool {
  a = first.descriptors.get(number) else return false
  b = second.descriptors.get(number) else return false
  thing_of(a) == thing_of(b) and a.access == b.access and match thing_of(a) {
    :unknown | :events => false
    _ if a.target.kind is :file => a.target.is_deleted == b.target.is_deleted
    :master => not first.has_other_mounts and not second.has_other_mounts
    else => true
  }
}
