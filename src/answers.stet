// Gives one answer for all the followed processes that share a stream.
import ./far_ends { FarEnds }
import ./flow { Destination }
import ./follow { Description }
import ./names
import ./pipes { Pipes }
import ./wiring { Access, Descriptor, Identity, Process, Pty, Snapshot }

// What's said of the head's stream goes for the listed processes too.
pub data Answer { head: Int, text: Text, listed: List<Int> = [] }

// The last two fields are for the closing notes, and cover the listed processes' own routes too.
pub data Answers { all: List<Answer>, along_routes: Set<Int>, has_open_ended_socket: Bool }

// Streams that have the same one of these are known to be on one place.
type Place =
  | target(Identity)
  | opening(Identity, Int)  // of a gateway
  | master(Pty)

// Something that an answer tells: where the stream is and how it's opened, and perhaps one place
// where it can end up from there.
data Finding { place: Place, access: Access, destination: Destination? = none }

// The indexes of the answers that tell each finding, in order.
type Tellers = Map<Finding, List<Int>>

// Lists each process below the first answer that tells all that its own would, if there is one.
// Being on one place isn't enough, since what a process reads goes on to its own outputs.
pub fn gather(snapshot: Snapshot, pids: [Int], number: Int, across: Bool) -> Answers {
  proved require wiring.is_keyed_by_pid(snapshot)

  index = Pipes.of(snapshot)
  far_ends = FarEnds.of(snapshot)
  var all = List<Answer>(), tellers: Tellers = Map(), by_output = Map<Descriptor, Int>()
  var along_routes = Set<Int>(), has_open_ended_socket = false
  for pid in pids {
    process = snapshot[pid]
    output = shared_output(process, number)
    if output is some(stream) and by_output.get(stream) is some(at) {
      all[at].listed.push(pid)
      continue
    }

    description = follow.describe(snapshot, index, far_ends, process, number, across)
    for exit in description.exits { along_routes.extend(exit.route) }
    if description.has_open_ended_socket { has_open_ended_socket = true }

    findings = findings_of(process, number, description)
    teller = first_to_tell(tellers, findings)
    if output is some(stream) { by_output[stream] = teller else all.size }
    if teller is some(at) {
      all[at].listed.push(pid)
    } else {
      for finding in findings { tellers.get_or_insert(finding, []).push(all.size) }
      all.push(Answer { head: pid, text: take description.text })
    }
  }

  Answers { all, along_routes, has_open_ended_socket }
}

// A stream on a known place that isn't read. It leads the same way whoever holds it, so it's
// followed just once.
fn shared_output(process: Process, number: Int) -> Descriptor? {
  stream = try process.descriptors.get(number)
  if wiring.is_input(number, stream.access) or place_of(stream) is none { none } else { stream }
}

// There are none if the stream isn't on a known place, and so can't be shared.
fn findings_of(process: Process, number: Int, description: Description) -> List<Finding> {
  stream = process.descriptors.get(number) else return []
  place = place_of(stream) else return []
  start = Finding { place, access: stream.access }
  [start] + description.exits.map(exit => Finding { ..start, destination: exit.destination() })
}

// Most of the kernel's objects have the same identity, and so do all that a gateway leads to.
fn place_of(stream: Descriptor) -> Place? {
  target = stream.target
  if target.kind is :unknown | :kernel_object { return none }
  if not target.is_gateway { return :target(target.identity) }
  if stream.position is :numbered(opening) { return :opening(target.identity, opening) }
  if target.kind is :pty_master { :master(try target.pty) } else { none }
}

// Only those that tell the rarest finding are tried, as a thousand may be on one place.
fn first_to_tell(tellers: Tellers, findings: [Finding]) -> Int? {
  if not findings.all(finding => tellers.has(finding)) { return none }
  rarest = try findings.min_by(finding => tellers[finding].size)
  for at in tellers[rarest] {
    if findings.all(finding => is_among(tellers[finding], at)) { return at }
  }

  none
}

fn is_among(rising: [Int], wanted: Int) -> Bool {
  rising.get(rising.partition_point(each => each < wanted)) == wanted
}

pub fn Answer.with_list(take self, snapshot: Snapshot) -> Text {
  if @listed.is_empty() { return take @text }
  lines = @listed.map(pid => "  {names.command(snapshot[pid])} (pid {pid})\n")
  follow.listing("{@text}The same goes for:\n", lines)
}
