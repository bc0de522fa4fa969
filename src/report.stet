// Turns a snapshot into all that the program prints. Only the survey of a drawing's inputs asks the
// kernel more.
part proofs/report

import ./answers { Answer }
import ./chain
import ./command_line
import ./diagram
import ./far_ends { FarEnds }
import ./file_notes
import ./flow { Exit }
import ./follow { Follower }
import ./housekeeping
import ./job { Part }
import ./pipes { Pipes }
import ./openings
import ./wiring { Process, Snapshot }

const only_open_note =
  "Only what's open now is listed, so a file that's opened for each write may be missing."

// A report is incomplete if it's about a process whose streams we aren't allowed to see.
pub data Report { text: Text, is_complete: Bool }

// Draws the job that the named processes belong to.
pub fn wiring_of(take seen: Snapshot, named: [Int]) -> Report {
  proved require wiring.is_keyed_by_pid(seen)

  // Nobody but its stages was seen to hold an end of a command line's pipes.
  claim before command_line.write(group, _) {
    is_as_seen(old seen, group) and chain.is_chain(group)
  }

  // A diagram is given the streams that were seen, and is told just which pipes are open-ended.
  claim before diagram.draw(group, ends, _) {
    is_as_seen(old seen, group) and has_real_gaps(old seen, group, ends)
  }

  // Far ends are looked for among all that was seen, and not just in the job.
  claim before command_line.write(_, far) { far.are_those_of(old seen) }
  claim before diagram.draw(_, _, far) { far.are_those_of(old seen) }

  spec whole = seen
  far_ends = FarEnds.of(seen)
  snapshot = housekeeping.without_housekeeping(seen)
  index = Pipes.of(snapshot)
  groups = job.groups(snapshot, index, named)
  prove every group in groups {
    is_as_seen(whole, group) and has_real_gaps(whole, group, index)
  } by {
    group_is_as_seen(whole, snapshot, group)
    group_has_real_gaps(whole, snapshot, group, index)
  }

  blocks = groups.map(group => {
    if chain.is_chain(group) {
      command_line.write(group, far_ends)
    } else {
      diagram.draw(group, index, far_ends)
    }
  })

  shown = groups.flat_map(group => group.map(part => part.process))
  may_miss_far_end =
    shown.any(process => process.descriptors.any((_, each) => far_ends.is_open_ended(each)))
  notes = file_notes.notes(shown, openings.survey_inputs(shown)) + path_notes(shown)
  finish(blocks, notes, shown, snapshot, may_miss_far_end)
}

// The group's processes have their standard streams, and every end of their pipes is among them.
// Nothing is made up, and those of the job lack only housekeeping.
spec fn is_as_seen(seen: Snapshot, group: [Part]) -> Bool {
  job.has_every_end(seen, group) and every part in group {
    seen.get(part.process.pid) is some(whole)
      and part.process.is_part_of(whole)
      and (part.is_outside
        or (part.process.has_streams_of(whole)
          and housekeeping.lacks_only_housekeeping(seen, whole.pid, whole, part.process)))
  }
}

spec fn has_real_gaps(seen: Snapshot, group: [Part], index: Pipes) -> Bool {
  every part in group {
    every _, end in part.process.descriptors {
      (index.gap(end) is not none) == pipes.is_open_ended(seen, end)
    }
  }
}

// Follows one stream of each named process, and of each of their descendants.
pub fn destinations_of(
  take seen: Snapshot,
  named: [Int],
  number: Int,
  across: Bool = false,
) -> Report {
  proved require wiring.is_keyed_by_pid(seen)

  follower = Follower(seen, number, across)
  snapshot = follower.snapshot
  pids = job.family(snapshot, named)
  var mentions = Mentions.of(follower, pids)
  found = answers.gather(follower, pids, exit => mentions.add(follower.far_ends, exit))

  var notes = List<Text>()
  if found.any(answer => rests_on_search(follower, answer)) { notes.push(only_open_note) }
  notes.append(path_notes(mentions.pids.map(pid => snapshot[pid])))

  var blocks = List<Text>()
  for answer in take found { blocks.push(answer.with_list(snapshot)) }
  shown = pids.map(pid => snapshot[pid])
  finish(blocks, notes, shown, snapshot, may_miss_far_end: across or mentions.has_open_ended_socket)
}

fn rests_on_search(follower: Follower, answer: Answer) -> Bool {
  follower.stream_of(answer.head) is some(stream) and follower.searches_from(stream)
}

// What the answers would mention if each followed process had its own.
data Mentions { pids: Set<Int>, has_open_ended_socket: Bool }

fn Mentions.of(follower: Follower, pids: [Int]) -> Mentions {
  has_open_ended_socket = pids.any(
    pid => follower.stream_of(pid) is some(stream) and follower.far_ends.is_open_ended(stream)
  )

  Mentions { pids: Set.of(pids), has_open_ended_socket }
}

fn Mentions.add(edit self, far_ends: FarEnds, exit: Exit) {
  @pids.extend(exit.route)
  if far_ends.is_open_ended(exit.descriptor) { @has_open_ended_socket = true }
}

fn finish(
  take blocks: List<Text>,
  take notes: List<Text>,
  shown: [Process],
  all: Snapshot,
  may_miss_far_end: Bool,
) -> Report {
  if may_miss_far_end or shown.any(process => has_pipe(process)) { notes.append(hidden_notes(all)) }
  if not notes.is_empty() { blocks.push(notes.map(note => "# {note}\n").join("")) }
  Report {
    text: blocks.join("\n"),
    is_complete: shown.all(process => process.state is not :hidden),
  }
}

fn has_pipe(process: Process) -> Bool { process.descriptors.any((_, each) => each.is_pipe_end()) }

fn path_notes(shown: [Process]) -> List<Text> {
  pids = shown.filter(process => process.has_other_mounts).map(process => process.pid).sorted()
  if pids.is_empty() { return [] }
  listed = pids.map(pid => "pid {pid}").join(", ")
  ["Paths are as seen by {listed}, and may name other files for you. Try /proc/PID/fd/NUMBER."]
}

fn hidden_notes(snapshot: Snapshot) -> List<Text> {
  count = snapshot.count((_, process) => process.state is :hidden)
  if count == 0 { return [] }
  hidden = count.with_noun("process", "processes")
  doubt = "a pipe, socket or terminal may have ends that weren't found"
  ["{hidden} on this machine couldn't be examined, so {doubt}."]
}
