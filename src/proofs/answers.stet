// Terms and lemmas that only answers.stet's own proofs use.
part of answers

spec fn is_summary(follower: Follower, pid: Int, exits: [Exit], summary: Summary) -> Bool {
  open_stream(follower, pid) is some(stream)
    and place_of(stream) == summary.place
    and stream.access == summary.access
    and flow.are_keys_of(exits, summary.entries)
    and every exit in exits { flow.is_held(follower.snapshot, exit) }
}

spec fn Answer.goes_for_holders(self, follower: Follower, stream: Descriptor) -> Bool {
  every pid, _ in follower.snapshot {
    if open_stream(follower, pid) == stream { @goes_for(follower, pid) }
  }
}

proof fn summary_suffices(
  follower: Follower,
  answer: Answer,
  pid: Int,
  exits: [Exit],
  summary: Summary?,
) {
  require flow.misses_nothing(follower.snapshot, pid, follower.number, follower.across, exits)
  require summary is some(both)
    and is_summary(follower, answer.head, answer.exits, both)
    and is_summary(follower, pid, exits, both)

  claim answer.goes_for(follower, pid)
  claim flow.are_same_entries(answer.exits, exits)

  if summary is some(both) {
    flow.keys_suffice(
      follower.snapshot, pid, follower.number, follower.across, exits, answer.exits, both.entries,
    )
  }
}

proof fn holders_share(follower: Follower, answer: Answer, pid: Int, stream: Descriptor) {
  require open_stream(follower, pid) == stream
  require not wiring.counts_as_reader(follower.number, stream.access)
  require answer.goes_for(follower, pid)

  claim answer.goes_for_holders(follower, stream)
}
