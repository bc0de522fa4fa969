// Asks the kernel which descriptors come from one call of open. That tells `>log 2>&1` from
// `>log 2>log`, which look alike in /proc, though the second loses output. It also finds an input
// that processes share, so that each gets only part of it.
import ./descriptors
import ./kernel { Kernel }
import ./wiring { Descriptor, Opening, Process, Snapshot }

// A shell points its own streams elsewhere for a moment whenever it redirects a builtin, and the
// kernel compares whatever they're open on just then. Nothing can hold them still without stopping
// the job, so an answer is believed only once this many surveys in a row have given it.
const surveys_to_agree = 10
const max_surveys = 50

// A descriptor that's open on a file or a device.
pub data Stream { pid: Int, live_id: i32, number: i32, seen: Descriptor }

// The streams that come from one call of open.
pub type Sharers = List<Stream>

// Sets the opening of every writer for which it matters.
pub fn find(edit snapshot: Snapshot) {
  for writers in writers_by_file(snapshot.values()) {
    streams = writers.filter(stream => writes_in_place(stream.seen))
    set_opening(edit snapshot, streams, :unknown)
    for at, sharers in steady_openings(streams) {
      set_opening(edit snapshot, sharers, :numbered(at))
    }
  }
}

fn set_opening(edit snapshot: Snapshot, streams: [Stream], opening: Opening) {
  for stream in streams {
    snapshot[stream.pid].descriptors[stream.number].opening = opening
  }
}

// What's known of the readers of a file that a stdin is on.
pub data Input {
  shared: List<Sharers>,  // the openings that can split a stdin's bytes among processes
  unknown: List<Stream>,  // the readers whose openings couldn't be found
}

// Readers' openings change nothing but the notes, so they aren't in the snapshot. The kernel is
// asked about them here, and only for the processes that are drawn.
pub fn survey_inputs(processes: [Process]) -> List<Input> {
  by_file = streams_by_file(processes, seen => seen.access.reads and seen.target.kind is :file)
  by_file.filter(readers => can_split_stdin(readers)).map(readers => {
    openings = steady_openings(readers)
    known = Set.of(openings.join([]))
    Input {
      shared: openings.filter(opening => can_split_stdin(opening)),
      unknown: readers.filter(stream => not known.has(stream)),
    }
  })
}

// Whether these readers are in several processes, and one is a stdin.
fn can_split_stdin(readers: [Stream]) -> Bool {
  readers.any(stream => stream.number == 0) and readers.any(stream => stream.pid != readers[0].pid)
}

// All the writers of each file that a standard stream writes to, whatever their numbers.
pub fn writers_by_file(processes: [Process]) -> List<List<Stream>> {
  by_file = streams_by_file(processes, seen => {
    seen.access.writes and (seen.target.kind is :file | :device or seen.target.is_gateway)
  })

  by_file.filter(writers => writers.any(stream => wiring.is_standard(stream.number)))
}

pub fn streams_by_file(
  processes: [Process],
  is_wanted: fn(Descriptor) -> Bool,
) -> List<List<Stream>> {
  var streams = List<Stream>()
  for process in processes {
    live_id = i32(process.live_id())
    for number, seen in process.descriptors {
      if is_wanted(seen) {
        streams.push(Stream { pid: process.pid, live_id, number: i32(number), seen })
      }
    }
  }

  streams.group_by(stream => stream.seen.target.identity).values()
}

// Append mode means nothing to a device.
fn writes_in_place(descriptor: Descriptor) -> Bool {
  descriptor.target.kind is not :file or descriptor.access is :write_only | :read_write
}

// Sorts one file's streams by opening. It leaves out those that moved, or couldn't be compared.
fn steady_openings(take streams: List<Stream>) -> List<Sharers> {
  if streams.size == 1 { return [streams] }

  var openings = List<Sharers>(), agreeing = 0
  for _ in 0..max_surveys {
    streams.retain(stream => stream.is_as_seen())
    expected = restricted(openings, Set.of(streams))
    openings = survey(streams)
    agreeing = if Set.of(openings) == expected { agreeing + 1 } else { 1 }
    if agreeing == surveys_to_agree { return openings }
  }

  []
}

fn Stream.is_as_seen(self) -> Bool {
  now = descriptors.examine(@live_id, @number) catch _ { return false }
  now?.target.identity == @seen.target.identity and now?.access == @seen.access
}

fn restricted(openings: [Sharers], kept: Set<Stream>) -> Set<Sharers> {
  remains = openings.map(opening => opening.filter(stream => kept.has(stream)))
  Set.of(remains.filter(opening => not opening.is_empty()))
}

fn survey(streams: [Stream]) -> List<Sharers> {
  var openings = List<Sharers>()
  for stream in streams { sort_in(edit openings, stream) }
  openings.sorted_by(opening => (opening[0].pid, opening[0].number))
}

// A binary search, which keeps the openings in the kernel's order.
fn sort_in(edit openings: List<Sharers>, stream: Stream) {
  var low = 0, high = openings.size
  while low < high {
    middle = (low + high) / 2
    other = openings[middle][0]
    match Kernel.compare_openings(stream.live_id, stream.number, other.live_id, other.number) {
      :same => return openings[middle].push(stream)
      :before => high = middle
      :after => low = middle + 1
      :unknown => return
    }
  }

  openings.insert(low, [stream])
}
