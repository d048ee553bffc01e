// Checksums that tie a journal to its layouts and its file.
import io
import unix { FileInfo }
import xxh
import ./disk
import ./geometry { Geometry, Section }
import ./journal { FileId, Plan, Samples, State }
import ./layout { Kind, Layout }
import ./moves { Progress, Shape }
import ./protection
import ./receipt
import ./record { Conversion }
import ./refusal { Refusal }

pub const sample_size = 4096

// The end of the unmoved records is the first part of them that later batches overwrite, so it
// shows whether a journal is out of date.
pub const usual_samples = Samples { has_unmoved_end: true }

fn describe_kind(kind: Kind) -> Text {
  var text = ""
  if not kind.name.is_empty() { text.add("[{kind.name} {kind.tag}]\n") }
  for field in kind.fields {
    text.add("{field.name} {field.width}")
    if field.data_type is :amount(format) {
      style = format.style
      text.add(" {style.places} {style.point.name} {style.sign.name} {style.padding.name}")
    }

    text.add("\n")
  }

  text + "{kind.ending.name}\n"
}

// Comments, spacing and the order of options make no difference. Journals and receipts hold
// checksums of this text, so a change to it would strand every unfinished conversion.
fn describe(layout: Layout) -> Text {
  layout.kinds.map(kind => describe_kind(kind)).join("")
    + layout.controls.map(control => "{control.name} {control.option}\n").join("")
}

pub fn layout_checksum(layout: Layout) -> u64 { xxh.xxh64(describe(layout)) }

pub fn layouts_checksum(conversion: Conversion) -> u64 {
  xxh.xxh64(describe(conversion.from) + describe(conversion.to))
}

pub fn has_layouts(plan: Plan, conversion: Conversion) -> Bool {
  plan.layouts_checksum == layouts_checksum(conversion) and plan.shape.is_for(conversion)
}

pub fn identify(file: io.File) -> FileId fails io.Error {
  created = match FileInfo.id_of(file.handle) {
    :ok(identity) => identity.created
    :unsupported | :failed(:unsupported | :denied) => none
    :failed(reason) => fail file.error(reason)
  }

  FileId { inode: file.stat().inode, created }
}

// Returns true if this is the very file that the conversion was working on. Without a time of
// creation, the mark has to show that its inode hasn't been reused.
pub fn is_own_file(state: State, file: io.File) -> Bool fails io.Error {
  if state.file_id is some(own) and own != identify(file) { return false }
  state.file_id?.created is not none or protection.is_marked(file)
}

fn unmoved_size(shape: Shape, progress: Progress) -> Int {
  shape.from.start(progress.first_journaled())
}

// No write touches any of the samples until the progress changes.
pub fn file_checksum(file: io.File, shape: Shape, progress: Progress, samples: Samples) -> u64
    fails io.Error {
  end = unmoved_size(shape, progress)
  size = min(end, sample_size)
  moved_start = shape.to.start(progress.pending)
  var sampled = List<u8>()
  if samples.has_unmoved_start { sampled += disk.read_range(file, 0, size) }
  if samples.has_unmoved_end { sampled += disk.read_range(file, end - size, size) }
  sampled += disk.read_range(
    file,
    moved_start,
    min(shape.new_file_size() - moved_start, sample_size),
  )
  if samples.changed_byte is some(at) { sampled += disk.read_range(file, at, 1) }
  xxh.xxh64(sampled)
}

// If the file keeps its size, a backup may look like the converted file in every other sample.
// So this returns the offset of a byte that tells them apart, for a batch that's written at
// `start`.
pub fn find_changed_byte(shape: Shape, start: Size, old_records: [u8], new_records: [u8]) -> Size? {
  if shape.old_file_size() != shape.new_file_size() { return none }
  for index, byte in old_records {
    if byte != new_records[index] { return start + index }
  }

  none
}

pub fn fits(conversion: Conversion, section: Section, old_record: [u8]) -> Bool {
  var scratch = List.filled(conversion.to.sizes.of(section), u8(0))
  conversion.convert(section, old_record, edit scratch) catch _ { return false }
  true
}

// Returns true if any of these bytes belongs to an old record that doesn't fit.
fn has_misfit(
  file: io.File,
  geometry: Geometry,
  conversion: Conversion,
  start: Int,
  end: Int,
) -> Bool fails io.Error {
  if start == end { return false }
  for index in geometry.index_at(start)..=geometry.index_at(end - 1) {
    if not fits(conversion, geometry.section(index), disk.read_record(file, geometry, index)) {
      return true
    }
  }

  false
}

// Leaves out each sample that has to change before the conversion can finish.
pub fn samples_for_mending(state: State, file: io.File, conversion: Conversion) -> Samples
    fails io.Error {
  end = unmoved_size(state.plan.shape, state.progress)
  size = min(end, sample_size)
  Samples {
    ..state.samples,
    has_unmoved_start: not has_misfit(file, state.plan.shape.from, conversion, 0, size),
    has_unmoved_end: not has_misfit(file, state.plan.shape.from, conversion, end - size, end),
  }
}

// Fails unless the state describes this file and these layouts.
pub fn verify(state: State, file: io.File, conversion: Conversion) {
  claim never uses files except [files.read]
  claim if succeeds {
    state.plan.layouts_checksum == layouts_checksum(conversion)
      and state.plan.shape.is_for(conversion)
  }

  claim if succeeds {
    any verify_file(matched, to) returned _ { matched == state and to.name == file.name }
  }

  if not has_layouts(state.plan, conversion) { fail Refusal.other_layouts }
  verify_file(state, file)
}

// Returns true if the file's receipt is from a conversion that this one knows nothing of. A journal
// from an earlier version doesn't say which receipt its file had, so that version's are let be.
fn has_other_receipt(state: State, file: io.File) -> Bool fails io.Error {
  if protection.is_marked(file) { return false }
  found = receipt.current(file)
  found?.new_layout is not none and found != state.earlier_receipt
}

// Fails unless the state describes this file.
pub fn verify_file(state: State, file: io.File) {
  claim never uses files except [files.read]
  claim if succeeds and state.has_ended() { protection.is_marked returned false }
  claim if succeeds {
    any file_checksum(sampled, shape, progress, samples) returned checksum {
      sampled.name == file.name
        and shape == state.plan.shape
        and progress == state.progress
        and samples == state.samples
        and checksum == state.sample_checksum
    }
  }

  claim every contents: List<u8> {
    shape = state.plan.shape
    if succeeds and io.holds(file.name, contents) {
      shape.from.file_size() <= contents.size <= shape.to.file_size()
        and (state.stage is :reserving or contents.size == shape.to.file_size())
    }
  }

  // This journal's own file has lost its mark, so a marked one is another conversion's.
  if state.has_ended() and protection.is_marked(file) { fail Refusal.changed_since_finished }
  if not state.is_finished() and has_other_receipt(state, file) { fail Refusal.other_file }

  shape = state.plan.shape
  least_size = if state.stage is :reserving { shape.old_file_size() } else { shape.new_file_size() }
  size = file.size()
  matches = size >= least_size
    and file_checksum(file, shape, state.progress, state.samples) == state.sample_checksum
  if matches and size <= shape.new_file_size() { return }

  if state.is_finished() { fail Refusal.changed_since_finished }
  if not matches { fail Refusal.other_file }
  fail Refusal.added_to(least_size)
}
