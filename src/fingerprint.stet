// Checksums that tie a journal to its layouts and its file.
import io
import xxh
import ./journal { Plan, State }
import ./layout { Kind, Layout }
import ./protection
import ./receipt
import ./record { Conversion }
import ./refusal { Refusal }
import ./sample

fn describe_kind(kind: Kind) -> Text {
  var text = ""
  if not kind.name.is_empty() { text.add("[{kind.name} {kind.tag}]\n") }
  for field in kind.fields {
    text.add("{field.name} {field.width}")
    if field.data_type is :amount(format) {
      style = format.style
      text.add(" {style.places} {style.point.name} {style.sign.name} {style.padding.name}")
    }

    text.add("\n")
  }

  text + "{kind.ending.name}\n"
}

// Comments, spacing and the order of options make no difference. Journals and receipts hold
// checksums of this text, so a change to it would strand every unfinished conversion.
fn describe(layout: Layout) -> Text {
  layout.kinds.map(kind => describe_kind(kind)).join("")
    + layout.controls.map(control => "{control.name} {control.option}\n").join("")
}

pub fn layout_checksum(layout: Layout) -> u64 { xxh.xxh64(describe(layout)) }

pub fn layouts_checksum(conversion: Conversion) -> u64 {
  xxh.xxh64(describe(conversion.from) + describe(conversion.to))
}

pub fn has_layouts(plan: Plan, conversion: Conversion) -> Bool {
  plan.layouts_checksum == layouts_checksum(conversion) and plan.shape.is_for(conversion)
}

// Fails unless the state describes this file and these layouts.
pub fn verify(state: State, file: io.File, conversion: Conversion) {
  claim never uses files except [files.read]
  claim if succeeds {
    state.plan.layouts_checksum == layouts_checksum(conversion)
      and state.plan.shape.is_for(conversion)
  }

  claim if succeeds {
    any verify_file(matched, to) returned _ { matched == state and to.name == file.name }
  }

  if not has_layouts(state.plan, conversion) { fail Refusal.other_layouts }
  verify_file(state, file)
}

// Returns true if the file's receipt is from a conversion that this one knows nothing of. A journal
// from an earlier version doesn't say which receipt its file had, so that version's are let be.
fn has_other_receipt(state: State, file: io.File) -> Bool fails io.Error {
  if protection.is_marked(file) { return false }
  found = receipt.current(file)
  found?.new_layout is not none and found != state.earlier_receipt
}

// Fails unless the state describes this file.
pub fn verify_file(state: State, file: io.File) {
  claim never uses files except [files.read]
  claim if succeeds and state.has_ended() { protection.is_marked returned false }
  claim if succeeds {
    any sample.checksum(sampled, shape, progress, samples) returned checksum {
      sampled.name == file.name
        and shape == state.plan.shape
        and progress == state.progress
        and samples == state.samples
        and checksum == state.sample_checksum
    }
  }

  claim every contents: List<u8> {
    shape = state.plan.shape
    if succeeds and io.holds(file.name, contents) {
      shape.from.file_size() <= contents.size <= shape.to.file_size()
        and (state.stage is :reserving or contents.size == shape.to.file_size())
    }
  }

  // This journal's own file has lost its mark, so a marked one is another conversion's.
  if state.has_ended() and protection.is_marked(file) { fail Refusal.changed_since_finished }
  if not state.is_finished() and has_other_receipt(state, file) { fail Refusal.other_file }

  shape = state.plan.shape
  least_size = if state.stage is :reserving { shape.old_file_size() } else { shape.new_file_size() }
  size = file.size()
  matches = size >= least_size
    and sample.checksum(file, shape, state.progress, state.samples) == state.sample_checksum
  if matches and size <= shape.new_file_size() { return }

  if state.is_finished() { fail Refusal.changed_since_finished }
  if not matches { fail Refusal.other_file }
  fail Refusal.added_to(least_size)
}
