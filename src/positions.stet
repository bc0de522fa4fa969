// Tells `>log 2>&1` from `>log 2>log`. They look alike in /proc, but the second loses output.
// Likewise for an input that processes share, so that each gets only part of it.
import ./descriptors
import ./kernel { Kernel }
import ./names
import ./wiring { Descriptor, Identity, Position, Process, Snapshot, Target }

// A shell points its own streams elsewhere for a moment whenever it redirects a builtin, and the
// kernel compares whatever they're open on just then. Nothing can hold them still without stopping
// the job, so an answer is believed only once this many surveys in a row have given it.
const surveys_to_agree = 10
const max_surveys = 50

// A descriptor that's open on a file or a device.
data Stream { pid: Int, live_id: i32, number: i32, seen: Descriptor }

// The streams that come from one call of open.
type Opening = List<Stream>

// Sets the position of every writer for which it matters.
pub fn find(edit snapshot: Snapshot) {
  for writers in writers_by_file(snapshot.values()) {
    streams = writers.filter(stream => writes_in_place(stream.seen))
    set_position(edit snapshot, streams, :unknown)
    for at, opening in steady_openings(streams) {
      set_position(edit snapshot, opening, :numbered(at))
    }
  }
}

fn set_position(edit snapshot: Snapshot, streams: [Stream], position: Position) {
  for stream in streams {
    snapshot[stream.pid].descriptors[stream.number].position = position
  }
}

// All the writers of each file that a standard stream writes to, whatever their numbers.
fn writers_by_file(processes: [Process]) -> List<List<Stream>> {
  by_file = streams_by_file(processes, seen => {
    seen.access.writes and (seen.target.kind is :file | :device or seen.target.is_gateway)
  })

  by_file.filter(writers => writers.any(stream => wiring.is_standard(stream.number)))
}

fn streams_by_file(processes: [Process], is_wanted: fn(Descriptor) -> Bool) -> List<List<Stream>> {
  var streams = List<Stream>()
  for process in processes {
    live_id = i32(process.live_id())
    for number, seen in process.descriptors {
      if is_wanted(seen) {
        streams.push(Stream { pid: process.pid, live_id, number: i32(number), seen })
      }
    }
  }

  streams.group_by(stream => stream.seen.target.identity).values()
}

// Append mode means nothing to a device.
fn writes_in_place(descriptor: Descriptor) -> Bool {
  descriptor.target.kind is not :file or descriptor.access is :write_only | :read_write
}

// Sorts one file's streams by opening. It leaves out those that moved, or couldn't be compared.
fn steady_openings(take streams: List<Stream>) -> List<Opening> {
  if streams.size == 1 { return [streams] }

  var openings = List<Opening>(), agreeing = 0
  for _ in 0..max_surveys {
    streams.retain(stream => stream.is_as_seen())
    expected = restricted(openings, Set.of(streams))
    openings = survey(streams)
    agreeing = if Set.of(openings) == expected { agreeing + 1 } else { 1 }
    if agreeing == surveys_to_agree { return openings }
  }

  []
}

fn Stream.is_as_seen(self) -> Bool {
  now = descriptors.examine(@live_id, @number) catch _ { return false }
  now?.target.identity == @seen.target.identity and now?.access == @seen.access
}

fn restricted(openings: [Opening], kept: Set<Stream>) -> Set<Opening> {
  remains = openings.map(opening => opening.filter(stream => kept.has(stream)))
  Set.of(remains.filter(opening => not opening.is_empty()))
}

fn survey(streams: [Stream]) -> List<Opening> {
  var openings = List<Opening>()
  for stream in streams { place(edit openings, stream) }
  openings.sorted_by(opening => (opening[0].pid, opening[0].number))
}

// A binary search, which keeps the openings in the kernel's order.
fn place(edit openings: List<Opening>, stream: Stream) {
  var low = 0, high = openings.size
  while low < high {
    middle = (low + high) / 2
    other = openings[middle][0]
    match Kernel.compare_openings(stream.live_id, stream.number, other.live_id, other.number) {
      :same => return openings[middle].push(stream)
      :before => high = middle
      :after => low = middle + 1
      :unknown => return
    }
  }

  openings.insert(low, [stream])
}

// The words on either side of a file's name. Only `name_in_note` decides what the file is called.
data Note { before: Text = "", file: Target, after: Text }

// What the redirections of single processes can't say about the files that they have in common.
pub fn notes(processes: [Process]) -> List<Text> {
  on_writers = writer_notes(processes)

  // Streams that are open both ways can be unknown both as writers and as readers.
  on_readers =
    reader_notes(processes).filter(note => not on_writers.any(each => note.repeats(each)))
  worded(on_writers + on_readers, processes)
}

fn Note.repeats(self, other: Note) -> Bool {
  @before == other.before and @file.name == other.file.name and @after == other.after
}

fn worded(said: [Note], processes: [Process]) -> List<Text> {
  firsts = first_streams(processes)
  said.map(note => "{note.before}{name_in_note(note.file, firsts)}{note.after}")
}

// The first stream on each file that has a living name for it, or else the first of all.
fn first_streams(processes: [Process]) -> Map<Identity, Stream> {
  by_file = streams_by_file(processes, seen => seen.target.kind is :file | :device)
  firsts = by_file.filter_map(
    streams => streams.min_by(stream => (stream.seen.target.is_deleted, stream.pid, stream.number))
  )

  Map.of(firsts, stream => (stream.seen.target.identity, stream))
}

// A deleted name may be another file's by now, and several files may have lost the same one.
fn name_in_note(file: Target, firsts: Map<Identity, Stream>) -> Text {
  if not file.is_deleted { return names.quote(file.name) }
  first = firsts[file.identity]
  name = names.quote(first.seen.target.name)
  if first.seen.target.is_deleted { "{name} (deleted, on {listed([first])})" } else { name }
}

fn writer_notes(processes: [Process]) -> List<Note> {
  writers_by_file(processes).flat_map(writers => notes_on_output(writers))
}

fn notes_on_output(writers: [Stream]) -> List<Note> {
  file = writers[0].seen.target
  if file.is_gateway { return [] }

  by_position = writers.group_by(stream => stream.seen.position)
  if by_position.keys() is [:numbered(_)] {
    if writers.all(stream => stream.pid == writers[0].pid) { return [] }
    after = " was opened once for all these streams, so they don't overwrite each other."
    return [Note { file, after }]
  }

  var said = List<Note>()
  if by_position.count((position, _) => position is not :unknown) > 1 {
    after = " was opened more than once, so its writers can overwrite each other."
    said.push(Note { file, after })
  }

  for position, streams in by_position {
    match position {
      :numbered(_) if streams.size > 1 => said.push(Note {
        before: "One opening of ",
        file,
        after: " is shared by {listed(streams)}.",
      })
      :unknown => said.push(unknown_note(file, streams))
      :numbered(_) | :irrelevant => {}
    }
  }

  said
}

// Readers' positions change nothing but these notes, so they aren't in the snapshot. The kernel is
// asked about them here, and only for the processes that are drawn.
fn reader_notes(processes: [Process]) -> List<Note> {
  by_file = streams_by_file(processes, seen => seen.access.reads and seen.target.kind is :file)
  by_file.filter(readers => can_split_stdin(readers)).flat_map(readers => notes_on_input(readers))
}

// Whether these readers are in several processes, and one is a stdin.
fn can_split_stdin(readers: [Stream]) -> Bool {
  readers.any(stream => stream.number == 0) and readers.any(stream => stream.pid != readers[0].pid)
}

fn notes_on_input(readers: [Stream]) -> List<Note> {
  openings = steady_openings(readers)
  var said = openings.filter(opening => can_split_stdin(opening)).map(opening => Note {
    before: "One position in ",
    file: opening[0].seen.target,
    after: " is shared by {listed(opening)}, so what one reads, the others miss.",
  })

  known = Set.of(openings.join([]))
  unknown = readers.filter(stream => not known.has(stream))
  if unknown.first() is some(first) { said.push(unknown_note(first.seen.target, unknown)) }
  said
}

fn unknown_note(file: Target, streams: [Stream]) -> Note {
  Note {
    before: "It's unknown what shares an opening of ",
    file,
    after: " with {listed(streams)}.",
  }
}

fn listed(streams: [Stream]) -> Text {
  streams.map(stream => "{wiring.stream_name(stream.number)} of pid {stream.pid}").join(", ")
}
