// Words for what a descriptor is open on.
import ./far_ends { FarEnds }
import ./names
import ./pipes { Pipes }
import ./wiring { Descriptor }

// Names what a descriptor is open on, and says so if that's open-ended or has a far end.
pub fn name_with_ends(descriptor: Descriptor, pipes: Pipes, far_ends: FarEnds) -> Text {
  if pipes.gap(descriptor) is some(gap) { return name(descriptor, gap.text) }
  name(descriptor, far_ends.remark(descriptor))
}

// Names what a descriptor is open on and says what that is, with any further remark.
pub fn name(descriptor: Descriptor, remark: Str? = none) -> Text {
  of = descriptor.target
  var remarks = List<Text>()
  title = match of.kind {
    :pipe | :socket => "{of.kind.noun} {of.identity.inode}"
    :unknown => "something that couldn't be examined"
    else => {
      remarks.push(if descriptor.is_discarded() { "discarded" } else { of.kind.noun })
      names.quote(of.name)
    }
  }

  if of.is_deleted { remarks.push("deleted") }
  if remark is some(text) { remarks.push(text) }
  if remarks.is_empty() { title } else { "{title} ({remarks.join(", ")})" }
}
