// Matches the ends of pipes across processes.
import ./names
import ./wiring { Access, Descriptor, Identity, Snapshot }

// A descriptor that's open on a pipe.
pub data End { pid: Int, number: Int, access: Access }

pub type Pipes { by_identity: Map<Identity, List<End>> }

pub fn Pipes.of(snapshot: Snapshot) -> Pipes {
  var by_identity = Map<Identity, List<End>>()
  for pid, process in snapshot {
    for number, descriptor in process.descriptors {
      if not descriptor.is_pipe_end() { continue }
      end = End { pid, number, access: descriptor.access }
      by_identity.get_or_insert(descriptor.target.identity, []).push(end)
    }
  }

  Pipes { by_identity }
}

// Every end of the pipe that this descriptor is an end of, including itself.
pub fn Pipes.ends(self, descriptor: Descriptor) -> [End] {
  if not descriptor.is_pipe_end() { return [] }
  @by_identity.get(descriptor.target.identity) else []
}

// The processes that read from a pipe.
pub fn Pipes.readers(self, pipe: Identity) -> List<Int> {
  ends = @by_identity.get(pipe) else return []
  ends.filter(end => end.access.reads).map(end => end.pid)
}

// Names what a descriptor is open on, and says so if that's an open-ended pipe.
pub fn Pipes.name(self, descriptor: Descriptor) -> Text {
  names.target(descriptor, @gap(descriptor).map(gap => gap.text))
}

// What an open-ended pipe lacks.
pub table Gap  | text: Str {
  no_reader    | "open-ended: no reader found"
  no_writer    | "open-ended: no writer found"
  no_other_end | "open-ended: no other end found"
}

// Returns none unless this is an end of an open-ended pipe.
pub fn Pipes.gap(self, descriptor: Descriptor) -> Gap? {
  if descriptor.is_pipe_end() { gap_among(@ends(descriptor)) } else { none }
}

// A lone descriptor that's open both ways isn't its own other end.
fn gap_among(ends: [End]) -> Gap? {
  if not ends.any(end => end.access.reads) { return :no_reader }
  if not ends.any(end => end.access.writes) { return :no_writer }
  if ends.size == 1 { :no_other_end } else { none }
}

// Drops what programs keep for their own housekeeping, and no data leaves by: folders, event
// queues, and pipes from a process to itself. A standard stream is never dropped.
pub fn without_housekeeping(take snapshot: Snapshot) -> Snapshot {
  pipes = Pipes.of(snapshot)
  for pid, edit process in snapshot {
    process.descriptors.retain(
      (number, descriptor) => wiring.is_standard(number)
        or not pipes.is_housekeeping(pid, descriptor)
    )
  }

  snapshot
}

fn Pipes.is_housekeeping(self, pid: Int, descriptor: Descriptor) -> Bool {
  if descriptor.access is :neither or descriptor.target.kind is :folder | :kernel_object {
    return true
  }

  ends = @ends(descriptor)
  descriptor.target.kind is :pipe
    and ends.all(end => end.pid == pid and not wiring.is_standard(end.number))
    and gap_among(ends) is none
}
