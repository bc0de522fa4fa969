// Tells `>log 2>&1` from `>log 2>log`. They look alike in /proc, but the second loses output.
import ./kernel { Kernel }
import ./names
import ./wiring { Descriptor, Identity, Position, Process, Snapshot }

// The first stream that was found to have a position.
data Holder { pid: i32, number: i32 }

// Sets the position of every standard stream for which it matters.
pub fn find(edit snapshot: Snapshot) {
  var holders = Map<Identity, List<Holder>>()
  for _, edit process in snapshot {
    pid = process.live_id()
    for number, edit descriptor in process.descriptors {
      if not wiring.is_standard(number) or not writes_in_place(descriptor) { continue }
      edit known = holders.get_or_insert(descriptor.target.identity, [])
      descriptor.position =
        position_among(edit known, Holder { pid: i32(pid), number: i32(number) })
    }
  }
}

fn writes_in_place(descriptor: Descriptor) -> Bool {
  descriptor.target.kind is :file and descriptor.access is :write_only | :read_write
}

fn position_among(edit known: List<Holder>, stream: Holder) -> Position {
  var is_new = true
  for at, holder in known {
    match Kernel.is_same_opening(stream.pid, stream.number, holder.pid, holder.number) {
      some(true) => return :numbered(at)
      some(false) => {}
      none => is_new = false
    }
  }

  if not is_new { return :unknown }
  known.push(stream)
  :numbered(known.size - 1)
}

// How the standard streams of a job write to one file.
data Writers { name: Text, pids: Set<Int> = Set(), positions: Set<Position> = Set() }

// What the redirections of single processes can't say about the files that they have in common.
pub fn notes(processes: [Process]) -> List<Text> {
  var files = Map<Identity, Writers>()
  for process in processes {
    for number, descriptor in process.descriptors {
      target = descriptor.target
      is_output = wiring.is_standard(number) and descriptor.access.writes
      if not is_output or target.kind is not :file { continue }
      edit writers = files.get_or_insert(target.identity, Writers { name: target.name })
      writers.pids.add(process.pid)
      writers.positions.add(descriptor.position)
    }
  }

  files.filter_map((_, writers) => note(writers))
}

fn note(writers: Writers) -> Text? {
  name = names.quote(writers.name)
  if writers.positions.count(position => position is not :unknown) > 1 {
    return "{name} was opened more than once, so its writers can overwrite each other."
  }

  if writers.positions.has(:unknown) { return none }
  if writers.pids.size == 1 or writers.positions.has(:irrelevant) { return none }
  "{name} was opened once for all these streams, so they don't overwrite each other."
}
