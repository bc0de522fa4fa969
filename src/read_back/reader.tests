// Reads the printed text back, knowing nothing of the job that it's about.
import ../wiring { Access, Kind }
import ./facts { Fact, Heading, joined }

// The facts in all the blocks of a drawing, by pid and then by number.
pub fn read_drawing(text: Str) -> List<Fact> {
  path_note = text.lines().first_where(line => line.starts_with("# Paths")) else ""
  var found = List<Fact>()
  for block in text.split_text("\n\n") {
    lines = block.lines()
    found.append(
      if block.contains("┌") { read_diagram(lines) } else { read_command_line(lines, path_note) }
    )
  }

  found.sorted_by(fact => (fact.pid, fact.number))
}

// A pipe is known by the row and the column at which its line in the margin begins.
fn read_diagram(lines: [Str]) -> List<Fact> {
  var facts = List<(Fact, (Int, Int)?)>(), pid = 0
  for at, line in lines {
    if line.contains("┌") { pid = number_in(line, "(pid ") }
    number = stream_in(line) else continue
    fact = said(pid, number, line)
    column = line.char_list().find_where(c => c is '?' | '╭' | '├' | '╰') else {
      facts.push((fact, none))
      continue
    }

    expect line.contains("◄") == fact.writes()
    expect line.contains("►") == fact.reads()
    var top = at
    while lines[top].char_list()[column] is not '?' | '╭' {
      top -= 1
      expect lines[top].char_list()[column] is '?' | '╭' | '├' | '│'
    }

    expect (lines[top].char_list()[column] == '?') == fact.is_open_ended
    facts.push((fact, (top, column)))
  }

  joined(facts)
}

// A pipe is known by the line that its | sign is on.
fn read_command_line(lines: [Str], path_note: Str) -> List<Fact> {
  var facts = List<(Fact, Int?)>()
  for at, line in lines {
    if line.contains(" also ") {
      facts.push((said(number_in(line, "pid "), number_in(line, "fd "), line), none))
    }

    if line.starts_with("#") { continue }

    pid = number_in(line, "# pid ")
    var streams = Map<Int, (Fact, Int?)>()
    if at > 0 { streams[0] = (said(pid, 0, "reads pipe "), at - 1) }
    if line.contains("|") { streams[1] = (said(pid, 1, "writes to pipe "), at) }
    for word in line.words() {
      sign = word.find_in(ascii_set("<>")) else continue
      number = word[..sign].to_int() else (if word[sign] == '<' { 0 } else { 1 })
      (operator, path) = word[sign..].cut('/')
      if operator == ">&1" {
        streams[number] = (Fact { ..streams[1].0, number }, streams[1].1)
        continue
      }

      verb = match operator {
        "<" => "reads"
        ">" => "writes to"
        ">>" => "appends to"
        "<>" => "reads and writes"
        else => "is closed"
      }

      words = explained(verb, "/{path else ""}", lines, path_note.contains("pid {pid},"))
      streams[number] = (said(pid, number, words), none)
    }

    facts.append(streams.values())
  }

  joined(facts)
}

// A path is a file unless a comment says otherwise. An empty input needs no comment. A terminal may
// have two, and then the one with no far end is for the stages in the note on paths.
fn explained(verb: Str, path: Str, lines: [Str], is_contained: Bool) -> Text {
  if verb == "reads" and path == "/null" { return "reads /null (empty)" }
  if lines.has("# {path} discards what's written to it") { return "{verb} {path} (discarded)" }
  comments =
    lines.filter_map(line => line.strip_prefix("# {path} is a ")).sorted_by(each => each.size)
  noun = (if is_contained { comments.first() } else { comments.last() }) else "file"
  "{verb} {path} ({noun})"
}

pub fn read_headings(lines: [Str]) -> List<Heading> {
  var headings = List<Heading>()
  for at, line in lines {
    if line.contains("  # pid ") { headings.push(Heading { pid: number_in(line, "# pid ") }) }
    if not line.contains("┌") { continue }

    var heading = Heading { pid: number_in(line, "(pid "), is_outside: line.contains("outside") }
    if lines[at + 1].ends_with("unknown: permission denied") { heading.state = :hidden }
    if lines[at + 1].ends_with("has exited") { heading.state = :exited }
    headings.push(heading)
  }

  headings.sorted_by(heading => heading.pid)
}

// The pids in the "via" line of an entry.
pub fn read_route(line: Str) -> List<Int> {
  line.split_text("→").map(step => number_in(step, "(pid "))
}

pub fn without_notes(text: Str) -> Text { text.cut_text("\n\n# ").0.trim_end() }

// Reads words such as "appends to /log (file)".
pub fn said(pid: Int, number: Int, text: Str) -> Fact {
  if text.contains("is closed") { return Fact { pid, number } }
  verb = verbs.first_where(each => text.contains(each.0)) else panic("no verb in {text}")
  noun = nouns.first_where(each => text.contains(each.0)) else panic("no noun in {text}")
  Fact {
    pid,
    number,
    access: verb.1,
    kind: noun.1,
    path: text.words().first_where(word => word.starts_with("/")) else "",
    is_deleted: text.contains("deleted"),
    is_open_ended: text.contains("open-ended"),
    far_end: (text.cut_text("far end: ").1 else "").cut(')').0,
  }
}

// The first of these that's in a text is the one that it means.
const verbs: List<(Text, Access)> = [
  ("reads and writes", :read_write),
  ("reads and appends to", :read_append),
  ("appends to", :append),
  ("writes to", :write_only),
  ("reads", :read_only),
  ("only holds", :neither),
  (" has ", :unknown),
]

const nouns: List<(Text, Kind)> = [
  ("(named pipe", :named_pipe),
  ("pipe ", :pipe),
  ("(file", :file),
  ("(folder", :folder),
  ("(terminal", :terminal),
  ("(pseudo-terminal master", :pty_master),
  ("(discarded", :null),
  ("(empty", :null),
  ("(device", :device),
  ("socket ", :socket),
  ("(kernel object", :kernel_object),
  ("couldn't be examined", :unknown),
]

pub fn stream_in(line: Str) -> Int? {
  ["stdin", "stdout", "stderr", "fd 3", "fd 4"].find_where(name => line.contains(name))
}

pub fn number_in(text: Str, after: Str) -> Int {
  rest = text.cut_text(after).1 else panic("no {after} in {text}")
  rest[..rest.skip(0, ascii_set("0123456789"))].to_int() else panic("no number in {text}")
}
