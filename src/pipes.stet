// Matches the ends of pipes across processes.
import ./wiring { Access, Descriptor, Identity, Snapshot }

// A descriptor that's open on a pipe.
pub data End { pid: Int, number: Int, access: Access }

fn End.is_reader(self) -> Bool { wiring.is_input(@number, @access) }

pub type Pipes { by_identity: Map<Identity, List<End>> }

pub fn Pipes.of(snapshot: Snapshot) -> Pipes {
  // The prover needs these two apart to work out what the loops keep true.
  claim result.misses_no_end(snapshot)
  claim result.has_only_real_ends(snapshot)

  var by_identity = Map<Identity, List<End>>()
  for pid, process in snapshot {
    invariant every _, ends in by_identity {
      are_distinct(ends) and every end in ends { not _rest.has(end.pid) }
    }

    for number, descriptor in process.descriptors {
      invariant every _, ends in by_identity {
        are_distinct(ends) and every end in ends { end.pid != pid or not _rest.has(end.number) }
      }

      if not descriptor.is_pipe_end() { continue }
      end = End { pid, number, access: descriptor.access }
      by_identity.get_or_insert(descriptor.target.identity, []).push(end)
    }
  }

  Pipes { by_identity }
}

pub spec fn Pipes.are_those_of(self, snapshot: Snapshot) -> Bool {
  @misses_no_end(snapshot) and @has_only_real_ends(snapshot)
}

spec fn Pipes.misses_no_end(self, snapshot: Snapshot) -> Bool {
  every pid, process in snapshot {
    every number, descriptor in process.descriptors { @lists(pid, number, descriptor) }
  }
}

// No end is listed twice, made up or put with the wrong pipe.
spec fn Pipes.has_only_real_ends(self, snapshot: Snapshot) -> Bool {
  every identity, ends in @by_identity {
    are_distinct(ends) and every end in ends { is_held(snapshot, identity, end) }
  }
}

spec fn are_distinct(ends: [End]) -> Bool {
  every j in 0..ends.size {
    every i in 0..j { ends[i] != ends[j] }
  }
}

spec fn Pipes.lists(self, pid: Int, number: Int, descriptor: Descriptor) -> Bool {
  if descriptor.is_end_of(descriptor.target.identity) {
    @by_identity.get(descriptor.target.identity) is some(ends)
      and ends.has(End { pid, number, access: descriptor.access })
  }
}

spec fn is_held(snapshot: Snapshot, pipe: Identity, end: End) -> Bool {
  snapshot.get(end.pid) is some(process)
    and process.descriptors.get(end.number) is some(descriptor)
    and descriptor.is_end_of(pipe)
    and descriptor.access == end.access
}

// Every end of the pipe that this descriptor is an end of, including itself.
pub fn Pipes.ends(self, descriptor: Descriptor) -> [End] {
  if not descriptor.is_pipe_end() { return [] }
  @by_identity.get(descriptor.target.identity) else []
}

// The processes that read from a pipe.
pub fn Pipes.readers(self, pipe: Identity) -> List<Int> {
  ends = @by_identity.get(pipe) else return []
  ends.filter(end => end.is_reader()).map(end => end.pid)
}

// What an open-ended pipe lacks.
pub table Gap  | text: Str {
  no_reader    | "open-ended: no reader found"
  no_writer    | "open-ended: no writer found"
  no_other_end | "open-ended: no other end found"
}

// Returns none unless this is an end of an open-ended pipe.
pub fn Pipes.gap(self, descriptor: Descriptor) -> Gap? {
  if descriptor.is_pipe_end() { gap_among(@ends(descriptor)) } else { none }
}

// One process's descriptors that are open both ways count as a single end, unless they lead from
// its stdout or stderr back to its stdin.
spec fn are_opposite(writer: End, reader: End) -> Bool {
  writer.access.writes
    and wiring.counts_as_reader(reader.number, reader.access)
    and if writer.pid == reader.pid and writer.access.reads and reader.access.writes {
      writer.number is 1 | 2 and reader.number == 0
    }
}

// Whether one end in the snapshot writes to this pipe, and another reads it.
spec fn has_both_ends(snapshot: Snapshot, pipe: Identity) -> Bool {
  any writer: End {
    any reader: End {
      is_held(snapshot, pipe, writer)
        and is_held(snapshot, pipe, reader)
        and are_opposite(writer, reader)
    }
  }
}

// An end is called open-ended just if its pipe lacks a writer or a reader in the whole snapshot.
pub proof fn gaps_are_real(
  pipes: Pipes,
  snapshot: Snapshot,
  pid: Int,
  number: Int,
  end: Descriptor,
) {
  require pipes.are_those_of(snapshot)
  require snapshot.get(pid) is some(process) and process.descriptors.get(number) == end

  claim (pipes.gap(end) is not none) == is_open_ended(snapshot, end)
}

pub spec fn is_open_ended(snapshot: Snapshot, end: Descriptor) -> Bool {
  end.is_end_of(end.target.identity) and not has_both_ends(snapshot, end.target.identity)
}

// Output that's stuck in a pipe is never shown as going on, however many processes add to it.
pub proof fn outputs_alone_are_open_ended(
  pipes: Pipes,
  snapshot: Snapshot,
  pid: Int,
  number: Int,
  end: Descriptor,
) {
  require pipes.are_those_of(snapshot)
  require snapshot.get(pid) is some(process) and process.descriptors.get(number) == end
  require end.is_end_of(end.target.identity)
  require every _, holder in snapshot {
    every held_as, other in holder.descriptors {
      if end.shares_pipe_with(other) { held_as is 1 | 2 and other.access.writes }
    }
  }

  claim pipes.gap(end) == :no_reader
}

fn gap_among(ends: [End]) -> Gap? {
  // A pipe is open-ended unless one end writes to it and another reads it.
  claim if every end in ends { end.access.reads or end.access.writes } {
    (result is none) == any w in 0..ends.size {
      any r in 0..ends.size { are_opposite(ends[w], ends[r]) }
    }
  }

  claim if result == :no_reader {
    every end in ends { not wiring.counts_as_reader(end.number, end.access) }
  }

  claim if result == :no_writer {
    every end in ends { not end.access.writes }
  }

  if not ends.any(end => end.is_reader()) { return :no_reader }
  if not ends.any(end => end.access.writes) { return :no_writer }
  are_copies = ends.all(end => end.pid == ends[0].pid and end.access.reads and end.access.writes)
  is_loop = ends.any(end => end.number == 0) and ends.any(end => end.number is 1 | 2)
  if are_copies and not is_loop { :no_other_end } else { none }
}

// Whether this is an unnamed pipe that only this process holds, at both ends and above
// descriptor 2.
pub fn Pipes.leads_to_itself(self, pid: Int, descriptor: Descriptor) -> Bool {
  ends = @ends(descriptor)
  descriptor.target.kind is :pipe
    and ends.all(end => end.pid == pid and not wiring.is_standard(end.number))
    and gap_among(ends) is none
}
