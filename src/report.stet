// Turns a snapshot into all that the program prints.
import ./chain
import ./command_line
import ./diagram
import ./job
import ./pipes { Pipes }
import ./wiring { Process, Snapshot }

// A report is incomplete if it's about a process whose streams we aren't allowed to see.
pub data Report { text: Text, is_complete: Bool }

pub fn wiring_of(take seen: Snapshot, named: [Int]) -> Report {
  snapshot = pipes.without_housekeeping(seen)
  index = Pipes.of(snapshot)
  groups = job.groups(snapshot, index, named)
  var blocks = groups.map(group => {
    if chain.is_chain(group) { command_line.write(group) } else { diagram.draw(group, index) }
  })

  if groups.any(group => group.any(part => has_pipe(part.process))) {
    if hidden_note(snapshot) is some(note) { blocks.push(note) }
  }

  Report {
    text: blocks.join("\n"),
    is_complete: groups.all(group => group.all(part => part.process.state is not :hidden)),
  }
}

fn has_pipe(process: Process) -> Bool { process.descriptors.any((_, each) => each.is_pipe_end()) }

fn hidden_note(snapshot: Snapshot) -> Text? {
  count = snapshot.count((_, process) => process.state is :hidden)
  if count == 0 { return none }
  hidden = count.with_noun("process", "processes")
  "# {hidden} on this machine couldn't be examined, so a pipe may have ends that weren't found.\n"
}
