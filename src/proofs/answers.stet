// Terms and lemmas that only answers.stet's own proofs use.
part of answers

spec fn is_summary(
  snapshot: Snapshot,
  pid: Int,
  number: Int,
  exits: [Exit],
  summary: Summary,
) -> Bool {
  open_stream(snapshot, pid, number) is some(stream)
    and place_of(stream) == summary.place
    and stream.access == summary.access
    and flow.are_keys_of(exits, summary.entries)
    and every exit in exits { flow.is_held(snapshot, exit) }
}

spec fn Answer.goes_for_holders(
  self,
  snapshot: Snapshot,
  stream: Descriptor,
  number: Int,
  across: Bool,
) -> Bool {
  every pid, _ in snapshot {
    if open_stream(snapshot, pid, number) == stream { @goes_for(snapshot, pid, number, across) }
  }
}

proof fn summary_suffices(
  snapshot: Snapshot,
  answer: Answer,
  pid: Int,
  number: Int,
  across: Bool,
  exits: [Exit],
  summary: Summary?,
) {
  require flow.misses_nothing(snapshot, pid, number, across, exits)
  require summary is some(both)
    and is_summary(snapshot, answer.head, number, answer.exits, both)
    and is_summary(snapshot, pid, number, exits, both)

  claim answer.goes_for(snapshot, pid, number, across)
  claim flow.are_same_entries(answer.exits, exits)

  if summary is some(both) {
    flow.keys_suffice(snapshot, pid, number, across, exits, answer.exits, both.entries)
  }
}

proof fn holders_share(
  snapshot: Snapshot,
  answer: Answer,
  pid: Int,
  stream: Descriptor,
  number: Int,
  across: Bool,
) {
  require open_stream(snapshot, pid, number) == stream
  require not wiring.counts_as_reader(number, stream.access)
  require answer.goes_for(snapshot, pid, number, across)

  claim answer.goes_for_holders(snapshot, stream, number, across)
}
