// Gives one answer for all the followed processes that share a stream.
part proofs/answers

import ./flow { Exit }
import ./follow { Description, Follower }
import ./names
import ./places { EntryKey, Place, place_of }
import ./wiring { Access, Descriptor, Snapshot }

// What's said of the head's stream goes for the listed processes too.
pub data Answer {
  head: Int,
  text: Text,
  exits: ProofOnly<List<Exit>>,  // those that the text has entries for
  listed: List<Int> = [],
}

// What an answer says, apart from names and routes: where the stream is, how it's opened and where
// it can end up. The entries are sorted, so that their order doesn't count.
data Summary { place: Place, access: Access, entries: List<EntryKey> }

// The answers so far, with two ways to the index of the one that a process belongs to.
data Gathering {
  answers: List<Answer> = [],
  // This one decides. Processes share an answer just if they have the same summary.
  by_summary: Map<Summary, Int> = Map(),
  // This one only saves time. A stream that isn't read has the same summary whoever holds it, so
  // this remembers where `by_summary` led, and the stream needn't be followed again.
  by_output: Map<Descriptor, Int> = Map(),
}

// Lists each process below the first one whose answer has the same summary, if there is one. Being
// on one place isn't enough, since what a process reads goes on to its own outputs.
//
// `on_exit` is shown the exits of all the processes, since a listed one's routes aren't kept.
pub fn gather(follower: Follower, pids: [Int], on_exit: fn(Exit)) -> List<Answer> {
  // Each process comes just as often as it's followed, at the head of an answer or in a list.
  claim every pid: Int { appearances(result, pid) == pids.count(each => each == pid) }

  // An answer is the one that its head would have alone.
  claim every answer in result {
    follower.snapshot.get(answer.head) is some(head) and answer.is_from(follower.describe(head))
  }

  // A listed process has the stream where the head has, and loses no way out by being listed.
  claim every answer in result {
    every pid in answer.listed { answer.goes_for(follower, pid) }
  }

  // An answer's entries are just those that each listed process would have alone.
  claim every answer in result {
    every pid in answer.listed { answer.has_entries_of(follower, pid) }
  }

  var gathering = Gathering {}
  for pid in pids {
    if gathering.list_by_output(follower, pid) { continue }
    description = follower.describe(follower.snapshot[pid])
    for exit in description.exits { on_exit(exit) }
    at = gathering.add_by_summary(follower, pid, description)
    gathering.remember_output(follower, pid, at)
  }

  take gathering.answers
}

// Returns false, and lists nothing, unless this process's stream has been followed from another.
fn Gathering.list_by_output(edit self, follower: Follower, pid: Int) -> Bool {
  proved require @is_right(follower)

  claim @is_right(follower)
  claim if result { adds(old @answers, @answers, pid) } else { identical(self, old self) }

  stream = shared_output(follower, pid) else return false
  at = @by_output.get(stream) else return false
  @answers[at].listed.push(pid)
  true
}

// Lists a process below the answer that has its summary, or else gives it its own. Returns that
// answer's index.
fn Gathering.add_by_summary(edit self, follower: Follower, pid: Int, take own: Description) -> Int {
  proved require @is_right(follower)
  proved require follower.snapshot.get(pid) is some(process)
    and follower.describe(process) returns _
    and follower.describe(process) == own

  claim @is_right(follower) and adds(old @answers, @answers, pid)
  claim 0 <= result < @answers.size
  claim if shared_output(follower, pid) is not none { @answers[result].suits(follower, pid) }

  summary = summary_of(follower, pid, own.exits)
  if summary is some(key) and @by_summary.get(key) is some(at) {
    proof summary_suffices(follower, @answers[at], pid, own.exits, key)
    @answers[at].listed.push(pid)
    return at
  }

  at = @answers.size
  if summary is some(key) { @by_summary[key] = at }
  @answers.push(Answer { head: pid, exits: proof_only(own.exits), text: take own.text })
  at
}

fn Gathering.remember_output(edit self, follower: Follower, pid: Int, at: Int) {
  proved require @is_right(follower), 0 <= at < @answers.size
  proved require was_described(follower, pid)
  proved require if shared_output(follower, pid) is not none { @answers[at].suits(follower, pid) }

  claim @is_right(follower) and identical(@answers, old @answers)

  stream = shared_output(follower, pid) else return
  proof holders_share(follower, @answers[at], pid, stream)
  @by_output[stream] = at
}

spec fn appearances(answers: [Answer], pid: Int) -> Int {
  answers.sum(
    answer => (if answer.head == pid { 1 } else { 0 }) + answer.listed.count(each => each == pid)
  )
}

spec fn Answer.is_from(self, description: Description) -> Bool {
  @text == description.text and @exits == description.exits
}

spec fn Answer.goes_for(self, follower: Follower, pid: Int) -> Bool {
  open_stream(follower, @head) is some(first)
    and open_stream(follower, pid) is some(own)
    and are_alike(first, own)
    and flow.misses_nothing(follower.snapshot, pid, follower.number, follower.across, @exits)
}

spec fn Answer.has_entries_of(self, follower: Follower, pid: Int) -> Bool {
  follower.snapshot.get(pid) is some(process)
    and if follower.describe(process) returns alone { flow.are_same_entries(@exits, alone.exits) }
}

spec fn open_stream(follower: Follower, pid: Int) -> Descriptor? {
  process = try follower.snapshot.get(pid)
  if process.state is :visible { process.descriptors.get(follower.number) } else { none }
}

// The claims' own definition of being on one place, with the same direction and append mode.
spec fn are_alike(a: Descriptor, b: Descriptor) -> Bool {
  a.access == b.access
    and a.target.is_same_place(b.target)
    and a.target.kind is not :unknown | :kernel_object
    and b.target.kind is not :unknown | :kernel_object
    and if a.target.is_gateway or b.target.is_gateway {
      (a.opening is :numbered(_) and a.opening == b.opening)
        or (a.target.pty is not none and a.target.pty == b.target.pty)
    }
}

// A stream on a known place that isn't read. It leads the same way whoever holds it, so it's
// followed just once.
fn shared_output(follower: Follower, pid: Int) -> Descriptor? {
  stream = try follower.stream_of(pid)
  if wiring.is_input(follower.number, stream.access) or place_of(stream) is none {
    none
  } else {
    stream
  }
}

// There's none if the stream isn't on a known place, and so can't be shared.
fn summary_of(follower: Follower, pid: Int, exits: [Exit]) -> Summary? {
  stream = try follower.stream_of(pid)
  Summary { place: try place_of(stream), access: stream.access, entries: flow.sorted_keys(exits) }
}

pub fn Answer.with_list(take self, snapshot: Snapshot) -> Text {
  claim result.contains(old @text)
  claim every pid in old @listed { result.contains(line_for(snapshot, pid)) }

  if @listed.is_empty() { return take @text }
  lines = @listed.map(pid => line_for(snapshot, pid))
  follow.listing("{@text}The same goes for:\n", lines)
}

fn line_for(snapshot: Snapshot, pid: Int) -> Text {
  "  {names.command(snapshot[pid])} (pid {pid})\n"
}
