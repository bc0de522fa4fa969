// Terms and lemmas that only answers.stet's own proofs use.
part of answers

// What `gather` claims of each answer, and what makes the two indexes safe to go by.
spec fn Gathering.is_right(self, follower: Follower) -> Bool {
  (every answer in @answers {
    follower.snapshot.get(answer.head) is some(head)
      and follower.describe(head) returns _
      and answer.is_from(follower.describe(head))
      and every pid in answer.listed { answer.suits(follower, pid) }
  })
    and (every summary, at in @by_summary {
      0 <= at < @answers.size
        and is_summary(follower, @answers[at].head, @answers[at].exits, summary)
    })
    and every stream, at in @by_output {
      0 <= at < @answers.size and @answers[at].suits_holders(follower, stream)
    }
}

// This process appears once more, and every other as often as before.
spec fn adds(before: [Answer], after: [Answer], pid: Int) -> Bool {
  every each: Int {
    appearances(after, each) == appearances(before, each) + (if each == pid { 1 } else { 0 })
  }
}

spec fn was_described(follower: Follower, pid: Int) -> Bool {
  follower.snapshot.get(pid) is some(process) and follower.describe(process) returns _
}

spec fn Answer.suits(self, follower: Follower, pid: Int) -> Bool {
  @goes_for(follower, pid) and @has_entries_of(follower, pid)
}

spec fn is_summary(follower: Follower, pid: Int, exits: [Exit], summary: Summary) -> Bool {
  open_stream(follower, pid) is some(stream)
    and place_of(stream) == summary.place
    and stream.access == summary.access
    and flow.are_keys_of(exits, summary.entries)
    and every exit in exits { flow.is_held(follower.snapshot, exit) }
}

spec fn Answer.suits_holders(self, follower: Follower, stream: Descriptor) -> Bool {
  every pid, _ in follower.snapshot {
    if open_stream(follower, pid) == stream { @suits(follower, pid) }
  }
}

proof fn summary_suffices(
  follower: Follower,
  answer: Answer,
  pid: Int,
  exits: [Exit],
  summary: Summary,
) {
  require flow.misses_nothing(follower.snapshot, pid, follower.number, follower.across, exits)
  require is_summary(follower, answer.head, answer.exits, summary)
  require is_summary(follower, pid, exits, summary)

  claim answer.goes_for(follower, pid)
  claim flow.are_same_entries(answer.exits, exits)

  flow.keys_suffice(
    follower.snapshot, pid, follower.number, follower.across, exits, answer.exits, summary.entries,
  )
}

proof fn holders_share(follower: Follower, answer: Answer, pid: Int, stream: Descriptor) {
  require open_stream(follower, pid) == stream
  require not wiring.counts_as_reader(follower.number, stream.access)
  require answer.suits(follower, pid), was_described(follower, pid)

  claim answer.suits_holders(follower, stream)

  prove every each, holder in follower.snapshot {
    if open_stream(follower, each) == stream { answer.has_entries_of(follower, each) }
  } by {
    follow.holder_is_irrelevant(follower, follower.snapshot[pid], holder)
  }
}
