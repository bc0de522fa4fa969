// Turns a snapshot into all that the program prints.
import ./chain
import ./command_line
import ./diagram
import ./job
import ./pipes { Pipes }
import ./positions
import ./wiring { Process, Snapshot }

// A report is incomplete if it's about a process whose streams we aren't allowed to see.
pub data Report { text: Text, is_complete: Bool }

pub fn wiring_of(take seen: Snapshot, named: [Int]) -> Report {
  snapshot = pipes.without_housekeeping(seen)
  index = Pipes.of(snapshot)
  groups = job.groups(snapshot, index, named)
  var blocks = groups.map(group => {
    if chain.is_chain(group) { command_line.write(group) } else { diagram.draw(group, index) }
  })

  shown = groups.flat_map(group => group.map(part => part.process))
  var notes = positions.notes(shown)
  if shown.any(process => has_pipe(process)) { notes.append(hidden_notes(snapshot)) }
  if not notes.is_empty() { blocks.push(comments(notes)) }

  Report {
    text: blocks.join("\n"),
    is_complete: shown.all(process => process.state is not :hidden),
  }
}

fn has_pipe(process: Process) -> Bool { process.descriptors.any((_, each) => each.is_pipe_end()) }

fn comments(notes: [Text]) -> Text { notes.map(note => "# {note}\n").join("") }

fn hidden_notes(snapshot: Snapshot) -> List<Text> {
  count = snapshot.count((_, process) => process.state is :hidden)
  if count == 0 { return [] }
  hidden = count.with_noun("process", "processes")
  ["{hidden} on this machine couldn't be examined, so a pipe may have ends that weren't found."]
}
