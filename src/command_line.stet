// Writes a simple chain as a shell would read it, with a stage on each line.
import unicode
import ./chain { Redirection }
import ./far_ends { FarEnds }
import ./job { Part }
import ./names
import ./targets
import ./wiring { Descriptor, Process }

// Comments are lined up after the stages that are no wider than this.
const widest_aligned = 100

pub fn write(group: [Part], far_ends: FarEnds) -> Text {
  proved require chain.is_chain(group)

  var stages = List<Text>()
  for at, part in group {
    indent = if at > 0 { "  " } else { "" }
    joint = if at + 1 < group.size { " |" } else { "" }
    stages.push(indent + stage(part.process) + joint)
  }

  widths = stages.map(text => unicode.display_width(text))
  column = widths.filter(width => width <= widest_aligned).max() else 0
  var text = ""
  for at, part in group {
    text.add("{unicode.pad_end(stages[at], column)}  # pid {part.process.pid}\n")
  }

  for note in notes(group, far_ends) { text.add("# {note}\n") }
  text
}

fn stage(process: Process) -> Text {
  ([names.command(process)] + chain.redirections(process).map(each => spelled(each))).join(" ")
}

fn spelled(redirection: Redirection) -> Text {
  match redirection {
    :open(number, operator, name) => {
      prefix = if number == operator.default_number { "" } else { "{number}" }
      "{prefix}{operator.symbol}{names.quote(name)}"
    }
    :close(0) => "<&-"
    :close(1) => ">&-"
    :close(number) => "{number}>&-"
    :duplicate(1, original) => ">&{original}"
    :duplicate(number, original) => "{number}>&{original}"
  }
}

// Says what the paths are that aren't plain files, and what else each stage has open. A program
// usually opens those itself, so they aren't written as redirections.
fn notes(group: [Part], far_ends: FarEnds) -> List<Text> {
  var legend = Set<Text>(), others = List<Text>()
  for part in group {
    for number, descriptor in part.process.descriptors {
      if not wiring.is_standard(number) {
        target = targets.name(descriptor, far_ends.remark(descriptor))
        others.push("pid {part.process.pid} also {descriptor.access.verb} {target} on fd {number}")
      } else if explanation(descriptor, far_ends) is some(text) {
        legend.add("{names.quote(descriptor.target.name)} {text}")
      }
    }
  }

  legend.keys() + others
}

fn explanation(descriptor: Descriptor, far_ends: FarEnds) -> Text? {
  if descriptor.is_discarded() { return "discards what's written to it" }
  far_end = far_ends.remark(descriptor).map(remark => ", {remark}") else ""
  match descriptor.target.kind {
    :file | :pipe | :null => none
    else => "is a {descriptor.target.kind.noun}{far_end}"
  }
}
