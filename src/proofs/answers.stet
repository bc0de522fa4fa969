// Terms and lemmas that only answers.stet's own proofs use.
part of answers

spec fn are_told(snapshot: Snapshot, number: Int, tellers: Tellers, answers: [Answer]) -> Bool {
  every finding, indexes in tellers {
    every at in indexes {
      0 <= at < answers.size and answers[at].tells(snapshot, number, finding)
    }
  }
}

spec fn Answer.tells(self, snapshot: Snapshot, number: Int, finding: Finding) -> Bool {
  open_stream(snapshot, @head, number) is some(stream)
    and place_of(stream) == finding.place
    and stream.access == finding.access
    and if finding.destination is some(destination) {
      flow.has_destination(snapshot, @exits, destination)
    }
}

spec fn Answer.goes_for_holders(
  self,
  snapshot: Snapshot,
  stream: Descriptor,
  number: Int,
  across: Bool,
) -> Bool {
  every pid, _ in snapshot {
    if open_stream(snapshot, pid, number) == stream { @goes_for(snapshot, pid, number, across) }
  }
}

proof fn teller_goes_for(
  snapshot: Snapshot,
  answer: Answer,
  pid: Int,
  number: Int,
  across: Bool,
  exits: [Exit],
  findings: [Finding],
) {
  require flow.misses_nothing(snapshot, pid, number, across, exits)
  require every exit in exits { flow.is_held(snapshot, exit) }
  require every finding in findings { answer.tells(snapshot, number, finding) }
  require open_stream(snapshot, pid, number) is some(stream)
    and findings.size == exits.size + 1
    and place_of(stream) == findings[0].place
    and stream.access == findings[0].access
  require every at, exit in exits { findings[at + 1].destination == exit.destination() }

  claim answer.goes_for(snapshot, pid, number, across)

  flow.destinations_suffice(snapshot, pid, number, across, exits, answer.exits)
}

proof fn holders_share(
  snapshot: Snapshot,
  answer: Answer,
  pid: Int,
  stream: Descriptor,
  number: Int,
  across: Bool,
) {
  require open_stream(snapshot, pid, number) == stream
  require not wiring.counts_as_reader(number, stream.access)
  require answer.goes_for(snapshot, pid, number, across)

  claim answer.goes_for_holders(snapshot, stream, number, across)
}
