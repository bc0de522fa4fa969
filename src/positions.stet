// Tells `>log 2>&1` from `>log 2>log`. They look alike in /proc, but the second loses output.
import ./descriptors
import ./kernel { Kernel }
import ./names
import ./wiring { Access, Descriptor, Identity, Position, Process, Snapshot }

// A shell points its own streams elsewhere for a moment whenever it redirects a builtin, and the
// kernel compares whatever they're open on just then. Nothing can hold them still without stopping
// the job, so an answer is believed only once this many surveys in a row have given it.
const surveys_to_agree = 10
const max_surveys = 50

// A descriptor that writes in place, as it was seen.
data Stream { pid: Int, live_id: i32, number: i32, file: Identity, access: Access }

// The streams that come from one call of open.
type Opening = List<Stream>

// Sets the position of every standard stream for which it matters.
pub fn find(edit snapshot: Snapshot) {
  var found = Map<(Int, Int), Position>()
  for _, streams in streams_in(snapshot).group_by(stream => stream.file) {
    for stream in streams { found[(stream.pid, stream.number)] = :unknown }
    for at, opening in steady_openings(streams) {
      for stream in opening { found[(stream.pid, stream.number)] = :numbered(at) }
    }
  }

  for (pid, number), position in found { snapshot[pid].descriptors[number].position = position }
}

fn streams_in(snapshot: Snapshot) -> List<Stream> {
  var streams = List<Stream>()
  for pid, process in snapshot {
    for number, descriptor in process.descriptors {
      if not wiring.is_standard(number) or not writes_in_place(descriptor) { continue }
      streams.push(Stream {
        pid,
        live_id: i32(process.live_id()),
        number: i32(number),
        file: descriptor.target.identity,
        access: descriptor.access,
      })
    }
  }

  streams
}

fn writes_in_place(descriptor: Descriptor) -> Bool {
  descriptor.target.kind is :file and descriptor.access is :write_only | :read_write
}

// Sorts one file's streams by opening. It leaves out those that moved, or couldn't be compared.
fn steady_openings(take streams: List<Stream>) -> List<Opening> {
  if streams.size == 1 { return [streams] }

  var openings = List<Opening>(), agreeing = 0
  for _ in 0..max_surveys {
    streams.retain(stream => stream.is_as_seen())
    expected = restricted(openings, Set.of(streams))
    openings = survey(streams)
    agreeing = if Set.of(openings) == expected { agreeing + 1 } else { 1 }
    if agreeing == surveys_to_agree { return openings }
  }

  []
}

fn Stream.is_as_seen(self) -> Bool {
  now = descriptors.examine(@live_id, @number) catch _ { return false }
  now?.target.identity == @file and now?.access == @access
}

fn restricted(openings: [Opening], kept: Set<Stream>) -> Set<Opening> {
  remains = openings.map(opening => opening.filter(stream => kept.has(stream)))
  Set.of(remains.filter(opening => not opening.is_empty()))
}

fn survey(streams: [Stream]) -> List<Opening> {
  var openings = List<Opening>()
  for stream in streams { place(edit openings, stream) }
  openings.sorted_by(opening => (opening[0].pid, opening[0].number))
}

// A binary search, which keeps the openings in the kernel's order.
fn place(edit openings: List<Opening>, stream: Stream) {
  var low = 0, high = openings.size
  while low < high {
    middle = (low + high) / 2
    other = openings[middle][0]
    match Kernel.compare_openings(stream.live_id, stream.number, other.live_id, other.number) {
      :same => return openings[middle].push(stream)
      :before => high = middle
      :after => low = middle + 1
      :unknown => return
    }
  }

  openings.insert(low, [stream])
}

// How the standard streams of a job write to one file.
data Writers { name: Text, pids: Set<Int> = Set(), positions: Set<Position> = Set() }

// What the redirections of single processes can't say about the files that they have in common.
pub fn notes(processes: [Process]) -> List<Text> {
  var files = Map<Identity, Writers>()
  for process in processes {
    for number, descriptor in process.descriptors {
      target = descriptor.target
      is_output = wiring.is_standard(number) and descriptor.access.writes
      if not is_output or target.kind is not :file { continue }
      edit writers = files.get_or_insert(target.identity, Writers { name: target.name })
      writers.pids.add(process.pid)
      writers.positions.add(descriptor.position)
    }
  }

  files.filter_map((_, writers) => note(writers))
}

fn note(writers: Writers) -> Text? {
  name = names.quote(writers.name)
  if writers.positions.count(position => position is not :unknown) > 1 {
    return "{name} was opened more than once, so its writers can overwrite each other."
  }

  if writers.positions.has(:unknown) { return none }
  if writers.pids.size == 1 or writers.positions.has(:irrelevant) { return none }
  "{name} was opened once for all these streams, so they don't overwrite each other."
}
