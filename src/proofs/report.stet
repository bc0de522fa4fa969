// Carries what's proved of the snapshot without its housekeeping back to all that was seen.
part of report

proof fn group_is_as_seen(seen: Snapshot, kept: Snapshot, group: [Part]) {
  require wiring.is_keyed_by_pid(seen)
  require housekeeping.keeps_streams(seen, kept),
    housekeeping.keeps_pipes_whole(seen, kept),
    housekeeping.drops_only_housekeeping(seen, kept)
  require job.is_taken_from(kept, group), job.has_every_end(kept, group)

  claim is_as_seen(seen, group)
}

proof fn group_has_real_gaps(seen: Snapshot, kept: Snapshot, group: [Part], index: Pipes) {
  require housekeeping.keeps_streams(seen, kept), housekeeping.keeps_pipes_whole(seen, kept)
  require job.is_taken_from(kept, group), index.are_those_of(kept)

  claim has_real_gaps(seen, group, index)

  prove every part in group {
    every number, end in part.process.descriptors {
      (index.gap(end) is not none) == pipes.is_open_ended(seen, end)
    }
  } by {
    pipes.gaps_are_real(index, kept, part.process.pid, number, end)
    housekeeping.gaps_are_kept(seen, kept, part.process.pid, number, end)
  }
}
