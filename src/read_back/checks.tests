// Compares what the reader finds in the printed text with what the slow models expect.
import ../report { destinations_of, wiring_of }
import ../samples { snapshot }
import ../wiring { Process }
import ./facts { Fact, Heading }
import ./jobs { Thing, stage_of }
import ./reader {
  number_in, read_drawing, read_headings, read_route, said, stream_in, without_notes,
}
import ./slow_following { entry_of, readers_of, share_a_stream, slow_entries, slow_routes }
import ./slow_wiring { facts_about, is_ancestor, is_housekeeping, slow_job }

pub fn check_drawing(processes: [Process], named: Int = 10) {
  facts = facts_about(processes).filter(fact => not is_housekeeping(fact))
  members = slow_job(processes, facts, named)
  shown = facts.filter(fact => members.has(fact.pid) or fact.ends.any(end => members.has(end.0)))
  headings = processes
    .filter(each => members.has(each.pid) or shown.any(fact => fact.pid == each.pid))
    .map(each => Heading {
      pid: each.pid,
      state: each.state,
      is_outside: not members.has(each.pid),
    })

  report = wiring_of(snapshot(processes), [named])
  expect read_drawing(report.text) == shown
  expect read_headings(report.text.lines()) == headings
  check_path_note(processes, report.text)
  check_only_open_note(report.text)
  expect report.is_complete == headings.all(heading => heading.state is not :hidden)
  expect report.text.contains("a pipe, socket or terminal may have ends that weren't found")
    == (shown.any(fact => fact.is_pipe_end() or fact.is_open_ended)
      and processes.any(each => each.state is :hidden))
}

pub fn check_following(processes: [Process]) {
  facts = facts_about(processes)
  for number in 0..=4 {
    for across in [false, true] {
      check_sharing(processes, facts, processes.map(each => each.pid), number, across)
    }
  }

  for stream in facts {
    own = answer_for(processes, stream, across: false)
    check_crossing(processes, facts, stream, own)
    lines = own.lines()
    expect said(0, 0, lines[0]) == stream.place()

    var found = Set<(Thing, Fact)>()
    for at in 1..lines.size by 2 {
      output = end_of_route(facts, stream, lines[at + 1])
      expect said(0, 0, lines[at] + lines[at + 1]) == output.place()
      found.add(entry_of(processes, output))
    }

    expect found == slow_entries(processes, facts, stream.pid, stream.number, across: false)
  }
}

// The descriptor that a "via" line ends at. Pipes have to lead along its route, by no detour.
fn end_of_route(facts: [Fact], stream: Fact, line: Str) -> Fact {
  route = read_route(line)
  var next = readers_of([stream], facts)
  if stream.takes_in() { next.push(stream.pid) }

  var nearer = Set<Int>(), reached = Set.of(next)
  for pid in route {
    expect next.has(pid) and not nearer.has(pid)
    next = readers_of(facts.filter(fact => fact.pid == pid), facts)
    nearer = reached
    reached.extend(readers_of(facts.filter(fact => nearer.has(fact.pid)), facts))
  }

  facts.first_where(fact => fact.pid == route.last() and fact.number == stream_in(line))
    else panic("no such output")
}

fn check_crossing(processes: [Process], facts: [Fact], stream: Fact, plain: Str) {
  answer = answer_for(processes, stream, across: true)
  routes = slow_routes(processes, facts, stream).sorted_by(route => route.size)
  if routes.is_empty() { expect answer == plain }
  expect answer.starts_with(plain.trim_suffix(", and no way out was found from there"))

  var distances = Map<(Thing, Fact), Int>()
  for route in routes {
    for output in facts.filter(fact => fact.pid == route.last() and fact.is_way_out()) {
      _ = distances.get_or_insert(entry_of(processes, output), route.size)
    }
  }

  lines = answer.lines()
  var added = List<Int>()
  for at in 1..lines.size by 2 {
    route = read_route(lines[at + 1])
    output = facts.first_where(
      fact => fact.pid == route.last() and fact.number == stream_in(lines[at + 1])
    ) else panic("no such output")
    expect routes.has(route)
    expect said(0, 0, lines[at] + lines[at + 1]) == output.place()
    distance = distances.swap_remove(entry_of(processes, output)) else panic("made up, or repeated")
    if at >= plain.lines().size {
      expect route.size == distance
      added.push(distance)
    }
  }

  expect distances.is_empty()
  expect added.is_sorted()
}

// Following several processes gives the answers that they have alone, but says each just once.
pub fn check_sharing(processes: [Process], facts: [Fact], named: [Int], number: Int, across: Bool) {
  followed = processes.filter(
    each => named.any(pid => pid == each.pid or is_ancestor(processes, pid, each.pid))
  )

  entries = processes.map(each => slow_entries(processes, facts, each.pid, number, across))
  var groups = List<List<Process>>()
  for each in followed {
    at = groups.find_where(
      group => share_a_stream(group[0], each, number)
        and entries[stage_of(group[0].pid)] == entries[stage_of(each.pid)]
    )

    if at is some(found) { groups[found].push(each) } else { groups.push([each]) }
  }

  alone = Map.of(followed, each => (each.pid, followed_alone(processes, each.pid, number, across)))
  blocks = groups.map(
    group => without_notes(alone[group[0].pid])
      + (if group.size > 1 { "\nThe same goes for:" } else { "" })
      + group[1..].map(each => "\n  p (pid {each.pid})").join("")
  )

  report = destinations_of(snapshot(processes), named, number, across)
  expect without_notes(report.text) == blocks.join("\n\n")
  expect report.is_complete == followed.all(each => each.state is not :hidden)
  check_only_open_note(report.text)

  separately = alone.values().join("")
  check_path_note(processes, report.text, named_in: separately)
  expect report.text.contains("may have ends") == separately.contains("may have ends")
}

fn answer_for(processes: [Process], stream: Fact, across: Bool) -> Text {
  text = followed_alone(processes, stream.pid, stream.number, across)
  check_path_note(processes, text)
  check_only_open_note(text)
  if across or text.contains("open-ended") {
    expect text.contains("may have ends") == processes.any(each => each.state is :hidden)
  }

  expect number_in(text, "(pid ") == stream.pid
  without_notes(text)
}

// All that's printed for one process's stream, if it has no descendants to share an answer with.
fn followed_alone(processes: [Process], pid: Int, number: Int, across: Bool) -> Text {
  unrelated = processes.map(each => Process { ..each, parent: 1 })
  destinations_of(snapshot(unrelated), [pid], number, across).text
}

// One note lists just the contained processes that the rest of the text names, by rising pid. Being
// named as a far end doesn't count.
fn check_path_note(processes: [Process], text: Str, named_in: Str? = none) {
  naming = named_in else text
  named = processes.filter(
    each => each.has_other_mounts
      and (naming.contains("(pid {each.pid}") or naming.contains("  # pid {each.pid}"))
  )

  pids = named.map(each => "pid {each.pid}").join(", ")
  note = "# Paths are as seen by {pids}, and may name other files for you. Try /proc/PID/fd/NUMBER."
  found = text.lines().filter(line => line.contains("Paths"))
  expect found.join("\n") == if named.is_empty() { "" } else { note }
}

// Whatever could be read as all of a stream's places comes with a warning, once, as the first
// closing note. Nothing else has it.
fn check_only_open_note(text: Str) {
  note = "Only what's open now is listed, so a file that's opened for each write may be missing.\n"
  if text.contains("can end up in") or text.contains("no way out was found") {
    expect text.count(note) == 1
    expect text.cut_text("\n\n# ").1 is some(notes) and notes.starts_with(note)
  } else {
    expect not text.contains(note)
  }
}
