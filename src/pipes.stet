// Matches the ends of pipes across processes.
import ./names
import ./wiring { Access, Descriptor, Identity, Snapshot }

// A descriptor that's open on a pipe.
pub data End { pid: Int, number: Int, access: Access }

pub type Pipes { by_identity: Map<Identity, List<End>> }

pub fn Pipes.of(snapshot: Snapshot) -> Pipes {
  // No end is missed.
  claim every pid, process in snapshot {
    every number, descriptor in process.descriptors { result.lists(pid, number, descriptor) }
  }

  // No end is made up, or put with the wrong pipe.
  claim every identity, ends in result.by_identity {
    every end in ends { is_held(snapshot, identity, end) }
  }

  var by_identity = Map<Identity, List<End>>()
  for pid, process in snapshot {
    for number, descriptor in process.descriptors {
      if not descriptor.is_pipe_end() { continue }
      end = End { pid, number, access: descriptor.access }
      by_identity.get_or_insert(descriptor.target.identity, []).push(end)
    }
  }

  Pipes { by_identity }
}

spec fn Pipes.lists(self, pid: Int, number: Int, descriptor: Descriptor) -> Bool {
  if descriptor.target.kind is :pipe | :named_pipe
      and descriptor.access is not :neither | :unknown {
    @by_identity.get(descriptor.target.identity) is some(ends)
      and ends.has(End { pid, number, access: descriptor.access })
  }
}

spec fn is_held(snapshot: Snapshot, pipe: Identity, end: End) -> Bool {
  snapshot.get(end.pid) is some(process)
    and process.descriptors.get(end.number) is some(descriptor)
    and descriptor.target.kind is :pipe | :named_pipe
    and descriptor.target.identity == pipe
    and descriptor.access == end.access
}

// Every end of the pipe that this descriptor is an end of, including itself.
pub fn Pipes.ends(self, descriptor: Descriptor) -> [End] {
  if not descriptor.is_pipe_end() { return [] }
  @by_identity.get(descriptor.target.identity) else []
}

// The processes that read from a pipe.
pub fn Pipes.readers(self, pipe: Identity) -> List<Int> {
  ends = @by_identity.get(pipe) else return []
  ends.filter(end => end.access.reads).map(end => end.pid)
}

// Names what a descriptor is open on, and says so if that's an open-ended pipe.
pub fn Pipes.name(self, descriptor: Descriptor) -> Text {
  names.target(descriptor, @gap(descriptor).map(gap => gap.text))
}

// What an open-ended pipe lacks.
pub table Gap  | text: Str {
  no_reader    | "open-ended: no reader found"
  no_writer    | "open-ended: no writer found"
  no_other_end | "open-ended: no other end found"
}

// Returns none unless this is an end of an open-ended pipe.
pub fn Pipes.gap(self, descriptor: Descriptor) -> Gap? {
  if descriptor.is_pipe_end() { gap_among(@ends(descriptor)) } else { none }
}

// A lone descriptor that's open both ways isn't its own other end.
fn gap_among(ends: [End]) -> Gap? {
  // A pipe is open-ended unless one end writes to it and another reads it.
  claim if every end in ends { end.access.reads or end.access.writes } {
    (result is none) == any w in 0..ends.size {
      any r in 0..ends.size { w != r and ends[w].access.writes and ends[r].access.reads }
    }
  }

  claim if result == :no_reader {
    every end in ends { not end.access.reads }
  }

  claim if result == :no_writer {
    every end in ends { not end.access.writes }
  }

  if not ends.any(end => end.access.reads) { return :no_reader }
  if not ends.any(end => end.access.writes) { return :no_writer }
  if ends.size == 1 { :no_other_end } else { none }
}

// Drops what programs keep for their own housekeeping, and no data leaves by: folders, event
// queues, and pipes from a process to itself. A standard stream is never dropped.
pub fn without_housekeeping(take snapshot: Snapshot) -> Snapshot {
  pipes = Pipes.of(snapshot)
  for pid, edit process in snapshot {
    process.descriptors.retain(
      (number, descriptor) => wiring.is_standard(number)
        or not pipes.is_housekeeping(pid, descriptor)
    )
  }

  snapshot
}

fn Pipes.is_housekeeping(self, pid: Int, descriptor: Descriptor) -> Bool {
  if descriptor.access is :neither or descriptor.target.kind is :folder | :kernel_object {
    return true
  }

  ends = @ends(descriptor)
  descriptor.target.kind is :pipe
    and ends.all(end => end.pid == pid and not wiring.is_standard(end.number))
    and gap_among(ends) is none
}
