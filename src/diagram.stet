// Draws any wiring at all. Each process is a box with a row for each stream, and each pipe is a
// vertical line in the left margin that joins the rows of its ends.
import ./far_ends { FarEnds }
import ./job { Part }
import ./names
import ./pipes { Pipes }
import ./targets
import ./wiring { Access, Descriptor, Identity }

// A descriptor that's none is closed.
data Stream { number: Int, descriptor: Descriptor? }

table Edge | plain: Str | wired: Str {
  gap      | ""         | ""
  top      | "┌"        | "┌"
  side     | "│"        | "┤"
  bottom   | "└"        | "┴"
}

// Joins a row to its pipe's line.
data Wire { pipe: Identity, access: Access, is_open_ended: Bool }

data Row { edge: Edge, text: Text = "", wire: Wire? = none }

// The column and the rows that a pipe's line takes up.
data Lane { column: Int, first_row: Int, last_row: Int }

pub fn draw(group: [Part], pipes: Pipes, far_ends: FarEnds) -> Text {
  var rows = List<Row>()
  for part in group {
    if not rows.is_empty() { rows.push(Row { edge: :gap }) }
    rows.append(box(part, pipes, far_ends))
  }

  lanes = assign_lanes(rows)

  // The last row of the line that each column had most recently.
  var busy_until = List.filled(lanes.map((_, lane) => lane.column + 1).max() else 0, -1)
  var picture = ""
  for at, row in rows {
    lane = row.wire.map(wire => lanes[wire.pipe])
    if lane is some(own) { busy_until[own.column] = own.last_row }
    picture.add("{margin(row, at, lane, busy_until)} {row.text}".trim_end())
    picture.add("\n")
  }

  picture
}

// The streams to show for a process. The job's own have all three standard ones, even if closed.
fn streams(part: Part) -> List<Stream> {
  // Each standard stream of the job is there exactly once, and as it was seen.
  claim if part.process.state is :visible and not part.is_outside {
    every number in 0..3 { result.count(stream => stream.number == number) == 1 }
  }

  claim every stream in result {
    stream.descriptor == part.process.descriptors.get(stream.number)
  }

  // No end of a pipe is left out, whatever its number and whoever holds it.
  claim if part.process.state is :visible {
    every number, descriptor in part.process.descriptors {
      result.has(Stream { number, descriptor })
    }
  }

  // A stream that wasn't seen is never shown as closed.
  claim if part.process.state is not :visible { result.is_empty() }

  var shown = List<Stream>()
  if part.process.state is not :visible { return shown }
  for number in 0..3 {
    invariant every done in 0..number {
      if part.process.descriptors.get(done) is some(open) {
        shown.has(Stream { number: done, descriptor: open })
      }
    }

    descriptor = part.process.descriptors.get(number)
    if descriptor is not none or not part.is_outside { shown.push(Stream { number, descriptor }) }
  }

  for number, descriptor in part.process.descriptors {
    if not wiring.is_standard(number) { shown.push(Stream { number, descriptor }) }
  }

  shown
}

fn box(part: Part, pipes: Pipes, far_ends: FarEnds) -> List<Row> {
  place = if part.is_outside { ", outside this job" } else { "" }
  title = "{names.command(part.process)}  (pid {part.process.pid}{place})"
  var rows: List<Row> = [Row { edge: :top, text: title }]
  match part.process.state {
    :visible => rows.append(streams(part).map(stream => stream_row(stream, pipes, far_ends)))
    :hidden => rows.push(Row { edge: :side, text: "its streams are unknown: permission denied" })
    :exited => rows.push(Row { edge: :side, text: "has exited" })
  }

  rows[rows.size - 1].edge = :bottom
  rows
}

fn stream_row(stream: Stream, pipes: Pipes, far_ends: FarEnds) -> Row {
  name = wiring.stream_name(stream.number).pad_end(6)
  open = stream.descriptor else return Row { edge: :side, text: "{name} is closed" }
  is_open_ended = pipes.gap(open) is not none
  wire = Wire { pipe: open.target.identity, access: open.access, is_open_ended }
  Row {
    edge: :side,
    text: "{name} {open.access.verb.pad_end(10)} {targets.name_with_ends(open, pipes, far_ends)}",
    wire: if open.is_pipe_end() { wire } else { none },
  }
}

// Gives each pipe the free column that's nearest to the boxes, which is column 0.
fn assign_lanes(rows: [Row]) -> Map<Identity, Lane> {
  var lanes = Map<Identity, Lane>()
  for at, row in rows {
    wire = row.wire else continue
    lanes.get_or_insert(wire.pipe, Lane { column: 0, first_row: at, last_row: at }).last_row = at
  }

  var busy_until = List<Int>()
  for _, edit lane in lanes {
    lane.column = busy_until.find_where(last_row => last_row < lane.first_row) else busy_until.size
    busy_until.grow_to(lane.column + 1, 0)
    busy_until[lane.column] = lane.last_row
  }

  lanes
}

// All that's to the left of a row's text. A wire passes behind the lines that it crosses.
fn margin(row: Row, at: Int, own: Lane?, busy_until: [Int]) -> Text {
  var text = "", fill = " "
  for column, last_row in reverse busy_until {
    if row.wire is some(wire) and own is some(lane) and lane.column == column {
      text.add(junction(wire.is_open_ended, at == lane.first_row, at == lane.last_row))
      fill = "─"
    } else {
      text.add(if at < last_row { "│" } else { fill })
    }

    text.add(fill)
  }

  if row.wire is some(wire) {
    text + arrow(wire.access.writes, wire.access.reads) + row.edge.wired
  } else {
    text + (if busy_until.is_empty() { "" } else { "   " }) + row.edge.plain
  }
}

table junction(is_open_ended: Bool, is_first: Bool, is_last: Bool) -> Str {
  true | true | _    => "?"
  _    | true | _    => "╭"
  _    | _    | true => "╰"
  _    | _    | _    => "├"
}

table arrow(goes_out: Bool, comes_in: Bool) -> Str {
  true | true => "◄►─"
  true | _    => "◄──"
  _    | _    => "──►"
}
