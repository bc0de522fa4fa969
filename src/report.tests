import ./names
import ./samples { from_pipe, open, process, snapshot, to_pipe }
import ./wiring { Access, Descriptor, Kind }

fn text_of(processes: [Process]) -> Text {
  wiring_of(snapshot(processes), [processes[0].pid]).text.trim_end()
}

test "a chain comes out as a command line" {
  terminal = open(:write_only, :terminal, "/dev/pts/3")
  null = open(:write_only, :null, "/dev/null")
  log = open(:append, :file, "/my log")
  expect text_of([
    process(10, "tr a b", [(0, open(:read_only, :file, "/raw")), (1, to_pipe(1)), (2, null)]),
    process(11, "grep *", [(0, from_pipe(1)), (1, to_pipe(2)), (2, log)]),
    process(12, "uniq", [(0, from_pipe(2)), (1, to_pipe(3)), (2, to_pipe(3))]),
    process(13, "tee /copy", [
      (0, from_pipe(3)),
      (1, terminal),
      (2, terminal),
      (3, open(:write_only, :file, "/copy")),
    ]),
  ]) == """
    tr a b </raw 2>/dev/null |    # pid 10
      grep '*' 2>>'/my log' |     # pid 11
      uniq 2>&1 |                 # pid 12
      tee /copy >/dev/pts/3 2>&1  # pid 13
    # /dev/null discards what's written to it
    # /dev/pts/3 is a terminal
    # pid 13 also writes to /copy (file) on fd 3
    """
}

test "a stream that's closed or goes the unusual way says so" {
  expect text_of([process(10, "a", [])]) == "a <&- >&- 2>&-  # pid 10"
  expect text_of([
    process(10, "a", [
      (0, open(:write_only, :file, "/x")),
      (1, open(:read_only, :file, "/y")),
      (2, open(:read_write, :file, "/z")),
    ]),
  ]) == "a 0>/x 1</y 2<>/z  # pid 10"
}

test "hidden processes matter only to a job that has pipes or includes them" {
  hidden = Process { ..process(20, "sudo", []), state: :hidden }
  expect text_of([process(10, "a", []), hidden]) == "a <&- >&- 2>&-  # pid 10"
  piped = snapshot([process(10, "a", [(1, to_pipe(1))]), hidden])
  expect wiring_of(piped, [10]).text.ends_with(
    "\n# 1 process on this machine couldn't be examined, so a pipe may have ends that weren't found.\n"
  )
  expect wiring_of(piped, [10]).is_complete
  expect not wiring_of(piped, [10, 20]).is_complete
}

test "following a script's stream follows that of each descendant" {
  all = snapshot([
    process(10, "sh", [(2, open(:append, :file, "/log"))]),
    process(11, "a", [(2, to_pipe(1))], parent: 10),
    process(12, "b", [(0, from_pipe(1)), (2, to_pipe(2))], parent: 10),
    process(13, "c", [(2, to_pipe(3))], parent: 10),
    process(14, "d", [(0, from_pipe(3))], parent: 13),
    Process { ..process(15, "e", [], parent: 10), state: :exited },
    process(16, "unrelated", []),
  ])

  expect destinations_of(all, [10], 2).text.trim_end() == """
    stderr of sh (pid 10) appends to /log (file)

    stderr of a (pid 11) writes to pipe 1, and can end up in:
      pipe 2 (open-ended: no reader found)
        via b (pid 12), whose stderr writes to it

    stderr of b (pid 12) writes to pipe 2 (open-ended: no reader found)

    stderr of c (pid 13) writes to pipe 3, and no way out was found from there

    stderr of d (pid 14) is closed

    stderr of e (pid 15) is gone: it has exited
    """
}

test "a stream is followed on only if it's an input or a pipe, whatever it's open on" {
  number = each(0..=3)
  stream = open(each(Access.all), each(Kind.all), "/it", 9)
  all = snapshot([
    process(10, "a", [(4, to_pipe(1)), (5, open(:append, :file, "/near", 1)), (number, stream)]),
    process(11, "b", [(0, from_pipe(1)), (1, open(:append, :file, "/far", 2))]),
    process(12, "c", [
      (0, Descriptor { ..stream, access: :read_only }),
      (1, open(:append, :file, "/reader", 3)),
    ]),
  ])

  is_pipe = stream.target.kind is :pipe | :named_pipe
  writes_straight = number is 1 | 2 and stream.access.writes and not is_pipe
  text = destinations_of(all, [10], number).text
  if writes_straight {
    expect text
      == "{wiring.stream_name(number)} of a (pid 10) {stream.access.verb} "
        + "{names.target(stream)}\n"
  } else {
    expect text.contains("/near") == stream.access.reads
    expect text.contains("/far") == stream.access.reads
    expect text.contains("/reader") == (is_pipe and stream.access.writes)
  }
}

// The rest of this file reads the printed text back, as a person or a shell would, and compares
// it with generated wiring. That starts as a chain, or few of the jobs would be simple.
type Stage = Int where 0 <= it <= 3
type Number = Int where 0 <= it <= 3
type Mode = read | write | append | both

table Thing | kind: Kind  | path: Str | inode: u64 {
  pipe_0    | :pipe       | "pipe"    | 0
  pipe_1    | :pipe       | "pipe"    | 1
  pipe_2    | :pipe       | "pipe"    | 2
  queue     | :named_pipe | "/queue"  | 3
  log       | :file       | "/log"    | 4
  out       | :file       | "/out"    | 5
  null      | :null       | "/null"   | 6
}

data Change { stage: Stage, number: Number, to: (Thing, Mode)? }

fn generated(last: Stage, changes: [Change]) -> List<Process> {
  var stages = List.filled_by(last + 1, at => process(10 + at, "p", [], parent: 10))
  for at in 0..last {
    stages[at].descriptors[1] = to_pipe(u64(at))
    stages[at + 1].descriptors[0] = from_pipe(u64(at))
  }

  for change in changes {
    edit descriptors = stages[change.stage % stages.size].descriptors
    descriptors.swap_remove(change.number)
    (thing, mode) = change.to else continue
    access: Access = match mode {
      :read => :read_only
      :write => :write_only
      :append => :append
      :both => :read_write
    }

    descriptors[change.number] = open(access, thing.kind, thing.path, thing.inode)
  }

  stages
}

// What's said of a descriptor. A pipe is known by who has it open, as a command line names none.
data Fact {
  pid: Int,
  number: Int,
  verb: Text,
  target: Text,
  ends: List<(Int, Int)> = [],
  is_open_ended: Bool = false,
}

fn facts_about(processes: [Process]) -> List<Fact> {
  all = processes.flat_map(each => each.descriptors.map((number, held) => (each.pid, number, held)))
  var facts = List<Fact>()
  for each in processes {
    for number in 0..4 {
      held = each.descriptors.get(number) else {
        if number < 3 {
          facts.push(Fact { pid: each.pid, number, verb: "closed", target: "" })
        }

        continue
      }

      is_pipe = held.target.kind is :pipe | :named_pipe
      ends = all.filter(end => is_pipe and end.2.target.identity == held.target.identity)
      is_joined = ends.any(
        writer => ends.any(
          reader => writer != reader and writer.2.access.writes and reader.2.access.reads
        )
      )
      facts.push(Fact {
        pid: each.pid,
        number,
        verb: held.access.name,
        target: if held.target.kind is :pipe { "pipe" } else { held.target.name },
        ends: ends.map(end => (end.0, end.1)).sorted(),
        is_open_ended: is_pipe and not is_joined,
      })
    }
  }

  facts
}

fn number_in(text: Str, after: Str) -> Int {
  rest = text.cut_text(after).1 else panic("no {after} in {text}")
  rest[..rest.skip(0, ascii_set("0123456789"))].to_int() else panic("no number in {text}")
}

// Reads words such as "appends to /log (file)".
fn said(pid: Int, number: Int, text: Str) -> Fact {
  if text.contains("is closed") { return Fact { pid, number, verb: "closed", target: "" } }
  verbs = [
    ("reads and writes", "read_write"),
    ("appends to", "append"),
    ("writes to", "write_only"),
    ("reads", "read_only"),
  ]
  verb = verbs.first_where(each => text.contains(each.0)) else panic("no verb in {text}")
  target = text.words().first_where(word => word.starts_with("/")) else "pipe"
  Fact { pid, number, verb: verb.1, target, is_open_ended: text.contains("open-ended") }
}

// Gives each fact the others that are on the same line in the picture, or at the same | sign.
fn joined(facts: [(Fact, Int?)]) -> List<Fact> {
  facts.map(((fact, link)) => {
    ends = facts.filter(other => link is not none and other.1 == link)
    Fact { ..fact, ends: ends.map(end => (end.0.pid, end.0.number)).sorted() }
  })
}

fn read_diagram(lines: [Str]) -> List<Fact> {
  var facts = List<(Fact, Int?)>(), pid = 0
  for at, line in lines {
    if line.contains("┌") { pid = number_in(line, "(pid ") }
    number =
      ["stdin", "stdout", "stderr", "fd 3"].find_where(name => line.contains(name)) else continue
    fact = said(pid, number, line)
    column = line.char_list().find_where(c => c is '?' | '╭' | '├' | '╰') else {
      facts.push((fact, none))
      continue
    }

    expect line.contains("◄") == (fact.verb != "read_only")
    expect line.contains("►") == fact.verb.starts_with("read")
    var top = at
    while lines[top].char_list()[column] is not '?' | '╭' {
      top -= 1
      expect lines[top].char_list()[column] is '?' | '╭' | '├' | '│'
    }

    expect (lines[top].char_list()[column] == '?') == fact.is_open_ended
    facts.push((fact, top * 100 + column))
  }

  joined(facts)
}

fn read_command_line(lines: [Str]) -> List<Fact> {
  var facts = List<(Fact, Int?)>()
  for at, line in lines {
    if line.contains(" also ") {
      facts.push((said(number_in(line, "pid "), number_in(line, "fd "), line), none))
    }

    if line.starts_with("#") { continue }

    pid = number_in(line, "# pid ")
    var streams = Map<Int, (Fact, Int?)>()
    if at > 0 { streams[0] = (said(pid, 0, "reads"), at - 1) }
    if line.contains("|") { streams[1] = (said(pid, 1, "writes to"), at) }
    for word in line.words() {
      sign = word.find_in(ascii_set("<>")) else continue
      number = word[..sign].to_int() else (if word[sign] == '<' { 0 } else { 1 })
      (operator, path) = word[sign..].cut('/')
      if operator == ">&1" {
        streams[number] = (Fact { ..streams[1].0, number }, streams[1].1)
        continue
      }

      verb = match operator {
        "<" => "reads"
        ">" => "writes to"
        ">>" => "appends to"
        "<>" => "reads and writes"
        else => "is closed"
      }

      streams[number] = (said(pid, number, "{verb} /{path else ""}"), none)
    }

    facts.append(streams.values())
  }

  joined(facts)
}

test "the text says everything about the wiring, once, and nothing else" (
  last: Stage,
  changes: List<Change>,
) {
  processes = generated(last, changes)
  var facts = List<Fact>()
  for block in wiring_of(snapshot(processes), [10]).text.split_text("\n\n") {
    lines = block.lines()
    facts.append(if block.contains("┌") { read_diagram(lines) } else { read_command_line(lines) })
  }

  expect facts.sorted_by(fact => (fact.pid, fact.number)) == facts_about(processes)
}

test "a simple chain is always a command line" (last: Stage, errors: List<(Stage, Mode)>) {
  changes = errors.map(((stage, mode)) => Change { stage, number: 2, to: (:log, mode) })
  expect not wiring_of(snapshot(generated(last, changes)), [10]).text.contains("┌")
}

test "following finds the same destinations as a slow search" (last: Stage, changes: List<Change>) {
  processes = generated(last, changes)
  for stream in facts_about(processes).filter(fact => fact.verb != "closed") {
    text = destinations_of(snapshot(processes), [stream.pid], stream.number).text
    lines = text.cut_text("\n\n").0.lines()
    var found = Set<(Text, Text)>()
    for at in 1..lines.size by 2 {
      fact = said(0, 0, lines[at] + lines[at + 1])
      found.add((fact.target, fact.verb))
    }

    expect found == slow_search(processes, stream)
  }
}

// The targets and verbs of the outputs that a stream can end up in.
fn slow_search(processes: [Process], stream: Fact) -> Set<(Text, Text)> {
  // Following stops at once if stdout or stderr writes to anything but a pipe.
  if stream.number is 1 | 2 and stream.verb != "read_only" and stream.ends.is_empty() {
    return Set()
  }

  outputs =
    facts_about(processes).filter(fact => fact.verb != "read_only" and fact.verb != "closed")
  var reached = Set<Int>()
  if stream.verb.starts_with("read") { reached.add(stream.pid) }
  for _ in 0..4 {
    for output in outputs.filter(each => each == stream or reached.has(each.pid)) {
      reached.extend(
        output.ends
          .filter(((pid, number)) => processes[pid - 10].descriptors[number].access.reads)
          .map(end => end.0)
      )
    }
  }

  expected =
    outputs.filter(each => reached.has(each.pid) and (each.ends.is_empty() or each.is_open_ended))
  Set.of(expected.map(fact => (fact.target, fact.verb)))
}
