// Gives one answer for all the followed processes that share a stream.
part proofs/answers

import ./flow { Exit }
import ./follow { Description, Follower }
import ./names
import ./places { EntryKey, Place, place_of }
import ./wiring { Access, Descriptor, Snapshot }

// What's said of the head's stream goes for the listed processes too.
pub data Answer {
  head: Int,
  text: Text,
  exits: ProofOnly<List<Exit>>,  // those that the text has entries for
  listed: List<Int> = [],
}

// What an answer says, apart from names and routes: where the stream is, how it's opened and where
// it can end up. The entries are sorted, so that their order doesn't count.
data Summary { place: Place, access: Access, entries: List<EntryKey> }

// Lists each process below the first one whose answer has the same summary, if there is one. Being
// on one place isn't enough, since what a process reads goes on to its own outputs.
//
// `on_exit` is shown the exits of all the processes, since a listed one's routes aren't kept.
pub fn gather(follower: Follower, pids: [Int], on_exit: fn(Exit)) -> List<Answer> {
  // Each process comes just as often as it's followed, at the head of an answer or in a list.
  claim every pid: Int { appearances(result, pid) == pids.count(each => each == pid) }

  // An answer is the one that its head would have alone.
  claim every answer in result {
    follower.snapshot.get(answer.head) is some(head) and answer.is_from(follower.describe(head))
  }

  // A listed process has the stream where the head has, and loses no way out by being listed.
  claim every answer in result {
    every pid in answer.listed { answer.goes_for(follower, pid) }
  }

  // An answer's entries are just those that each listed process would have alone.
  claim every answer in result {
    every pid in answer.listed { answer.has_entries_of(follower, pid) }
  }

  var all = List<Answer>(), by_summary = Map<Summary, Int>(), by_output = Map<Descriptor, Int>()
  for done, pid in pids {
    invariant every each: Int {
      appearances(all, each) == pids[..done].count(other => other == each)
    }

    invariant every answer in all {
      follower.snapshot.get(answer.head) is some(head) and answer.is_from(follower.describe(head))
    }

    invariant every answer in all {
      every each in answer.listed { answer.goes_for(follower, each) }
    }

    invariant every answer in all {
      every each in answer.listed { answer.has_entries_of(follower, each) }
    }

    invariant every summary, at in by_summary {
      0 <= at < all.size and is_summary(follower, all[at].head, all[at].exits, summary)
    }

    invariant every stream, at in by_output {
      0 <= at < all.size and all[at].goes_for_holders(follower, stream)
    }

    invariant every stream, at in by_output {
      every each, _ in follower.snapshot {
        if open_stream(follower, each) == stream { all[at].has_entries_of(follower, each) }
      }
    }

    process = follower.snapshot[pid]
    output = shared_output(follower, pid)
    if output is some(stream) and by_output.get(stream) is some(at) {
      all[at].listed.push(pid)
      continue
    }

    description = follower.describe(process)
    for exit in description.exits { on_exit(exit) }

    summary = summary_of(follower, pid, description.exits)
    earlier = if summary is some(key) { by_summary.get(key) } else { none }
    if earlier is some(at) {
      proof summary_suffices(follower, all[at], pid, description.exits, summary)
      all[at].listed.push(pid)
    } else {
      if summary is some(key) { by_summary[key] = all.size }
      all.push(Answer {
        head: pid,
        exits: proof_only(description.exits),
        text: take description.text,
      })
    }

    if output is some(stream) {
      at = earlier else (all.size - 1)
      proof holders_share(follower, all[at], pid, stream)
      prove every each, holder in follower.snapshot {
        if open_stream(follower, each) == stream { all[at].has_entries_of(follower, each) }
      } by {
        follow.holder_is_irrelevant(follower, process, holder)
      }

      by_output[stream] = at
    }
  }

  all
}

spec fn appearances(answers: [Answer], pid: Int) -> Int {
  answers.sum(
    answer => (if answer.head == pid { 1 } else { 0 }) + answer.listed.count(each => each == pid)
  )
}

spec fn Answer.is_from(self, description: Description) -> Bool {
  @text == description.text and @exits == description.exits
}

spec fn Answer.goes_for(self, follower: Follower, pid: Int) -> Bool {
  open_stream(follower, @head) is some(first)
    and open_stream(follower, pid) is some(own)
    and are_alike(first, own)
    and flow.misses_nothing(follower.snapshot, pid, follower.number, follower.across, @exits)
}

spec fn Answer.has_entries_of(self, follower: Follower, pid: Int) -> Bool {
  follower.snapshot.get(pid) is some(process)
    and if follower.describe(process) returns alone { flow.are_same_entries(@exits, alone.exits) }
}

spec fn open_stream(follower: Follower, pid: Int) -> Descriptor? {
  process = try follower.snapshot.get(pid)
  if process.state is :visible { process.descriptors.get(follower.number) } else { none }
}

// The claims' own definition of being on one place, with the same direction and append mode.
spec fn are_alike(a: Descriptor, b: Descriptor) -> Bool {
  a.access == b.access
    and a.target.is_same_place(b.target)
    and a.target.kind is not :unknown | :kernel_object
    and b.target.kind is not :unknown | :kernel_object
    and if a.target.is_gateway or b.target.is_gateway {
      (a.opening is :numbered(_) and a.opening == b.opening)
        or (a.target.pty is not none and a.target.pty == b.target.pty)
    }
}

// A stream on a known place that isn't read. It leads the same way whoever holds it, so it's
// followed just once.
fn shared_output(follower: Follower, pid: Int) -> Descriptor? {
  stream = try follower.stream_of(pid)
  if wiring.is_input(follower.number, stream.access) or place_of(stream) is none {
    none
  } else {
    stream
  }
}

// There's none if the stream isn't on a known place, and so can't be shared.
fn summary_of(follower: Follower, pid: Int, exits: [Exit]) -> Summary? {
  stream = try follower.stream_of(pid)
  Summary { place: try place_of(stream), access: stream.access, entries: flow.sorted_keys(exits) }
}

pub fn Answer.with_list(take self, snapshot: Snapshot) -> Text {
  claim result.contains(old @text)
  claim every pid in old @listed { result.contains(line_for(snapshot, pid)) }

  if @listed.is_empty() { return take @text }
  lines = @listed.map(pid => line_for(snapshot, pid))
  follow.listing("{@text}The same goes for:\n", lines)
}

fn line_for(snapshot: Snapshot, pid: Int) -> Text {
  "  {names.command(snapshot[pid])} (pid {pid})\n"
}
