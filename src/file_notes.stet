// Words what the redirections of single processes can't say about the files that they have in
// common.
import ./names
import ./openings { Input, Stream }
import ./wiring { Identity, Process, Target }

// The words on either side of a file's name. Only `name_in_note` decides what the file is called.
data Note { before: Text = "", file: Target, after: Text }

pub fn notes(processes: [Process], inputs: [Input]) -> List<Text> {
  on_writers = writer_notes(processes)

  // Streams that are open both ways can be unknown both as writers and as readers.
  on_readers = inputs
    .flat_map(input => notes_on_input(input))
    .filter(note => not on_writers.any(each => note.repeats(each)))
  worded(on_writers + on_readers, processes)
}

// This compares the names that were seen, though `name_in_note` may print others. That way,
// deleting a name changes only what the notes call a file, and never which notes there are.
fn Note.repeats(self, other: Note) -> Bool {
  @before == other.before and @file.name == other.file.name and @after == other.after
}

fn writer_notes(processes: [Process]) -> List<Note> {
  openings.writers_by_file(processes).flat_map(writers => notes_on_output(writers))
}

fn notes_on_output(writers: [Stream]) -> List<Note> {
  file = writers[0].seen.target
  if file.is_gateway { return [] }

  by_opening = writers.group_by(stream => stream.seen.opening)
  if by_opening.keys() is [:numbered(_)] {
    if writers.all(stream => stream.pid == writers[0].pid) { return [] }
    after = " was opened once for all these streams, so they don't overwrite each other."
    return [Note { file, after }]
  }

  var said = List<Note>()
  if by_opening.count((opening, _) => opening is not :unknown) > 1 {
    after = " was opened more than once, so its writers can overwrite each other."
    said.push(Note { file, after })
  }

  for opening, streams in by_opening {
    match opening {
      :numbered(_) if streams.size > 1 => said.push(Note {
        before: "One opening of ",
        file,
        after: " is shared by {listed(streams)}.",
      })
      :unknown => said.push(unknown_note(file, streams))
      :numbered(_) | :irrelevant => {}
    }
  }

  said
}

fn notes_on_input(input: Input) -> List<Note> {
  var said = input.shared.map(readers => Note {
    before: "One position in ",
    file: readers[0].seen.target,
    after: " is shared by {listed(readers)}, so what one reads, the others miss.",
  })

  if input.unknown.first() is some(first) {
    said.push(unknown_note(first.seen.target, input.unknown))
  }

  said
}

fn unknown_note(file: Target, streams: [Stream]) -> Note {
  Note {
    before: "It's unknown what shares an opening of ",
    file,
    after: " with {listed(streams)}.",
  }
}

fn worded(said: [Note], processes: [Process]) -> List<Text> {
  firsts = first_streams(processes)
  said.map(note => "{note.before}{name_in_note(note.file, firsts)}{note.after}")
}

// The first stream on each file that has a living name for it, or else the first of all.
fn first_streams(processes: [Process]) -> Map<Identity, Stream> {
  by_file = openings.streams_by_file(processes, seen => seen.target.kind is :file | :device)
  firsts = by_file.filter_map(
    streams => streams.min_by(stream => (stream.seen.target.is_deleted, stream.pid, stream.number))
  )

  Map.of(firsts, stream => (stream.seen.target.identity, stream))
}

// A deleted name may be another file's by now, and several files may have lost the same one.
fn name_in_note(file: Target, firsts: Map<Identity, Stream>) -> Text {
  if not file.is_deleted { return names.quote(file.name) }
  first = firsts[file.identity]
  name = names.quote(first.seen.target.name)
  if first.seen.target.is_deleted { "{name} (deleted, on {listed([first])})" } else { name }
}

fn listed(streams: [Stream]) -> Text {
  streams.map(stream => "{wiring.stream_name(stream.number)} of pid {stream.pid}").join(", ")
}
