// The few parts of the records' file that a journal has a checksum of, to show whether the file has
// been changed or replaced without reading all of it.
import io
import xxh
import ./disk
import ./geometry { Geometry }
import ./moves { Progress, Shape }
import ./record { Conversion }

pub const max_size = 4096

// The parts that are sampled, besides the start of the moved records. The defaults are for a
// journal that doesn't say.
pub data Samples {
  has_unmoved_start: Bool = true,
  has_unmoved_end: Bool = false,
  changed_byte: Size? = none,  // the offset of one that converting has changed
}

// The end of the unmoved records is the first part of them that later batches overwrite, so it
// shows whether a journal is out of date.
pub const usual = Samples { has_unmoved_end: true }

fn unmoved_size(shape: Shape, progress: Progress) -> Int {
  shape.from.start(progress.first_journaled())
}

// No write touches any of the samples until the progress changes.
pub fn checksum(file: io.File, shape: Shape, progress: Progress, samples: Samples) -> u64
    fails io.Error {
  end = unmoved_size(shape, progress)
  size = min(end, max_size)
  moved_start = shape.to.start(progress.pending)
  var sampled = List<u8>()
  if samples.has_unmoved_start { sampled += disk.read_range(file, 0, size) }
  if samples.has_unmoved_end { sampled += disk.read_range(file, end - size, size) }
  sampled += disk.read_range(file, moved_start, min(shape.new_file_size() - moved_start, max_size))
  if samples.changed_byte is some(at) { sampled += disk.read_range(file, at, 1) }
  xxh.xxh64(sampled)
}

// If the file keeps its size, a backup may look like the converted file in every other sample. So
// this returns the offset of a byte that tells them apart, for a batch that's written at `start`.
pub fn find_changed_byte(shape: Shape, start: Size, old_records: [u8], new_records: [u8]) -> Size? {
  if shape.old_file_size() != shape.new_file_size() { return none }
  for index, byte in old_records {
    if byte != new_records[index] { return start + index }
  }

  none
}

// Returns true if any of these bytes belongs to an old record that doesn't fit.
fn has_misfit(file: io.File, from: Geometry, conversion: Conversion, start: Int, end: Int) -> Bool
    fails io.Error {
  if start == end { return false }
  for index in from.index_at(start)..=from.index_at(end - 1) {
    old_record = disk.read_record(file, from, index)
    if not conversion.can_convert(from.section(index), old_record) { return true }
  }

  false
}

// Leaves out each sample that has a misfit, so that mending it doesn't make a mismatch.
pub fn for_mending(
  file: io.File,
  shape: Shape,
  progress: Progress,
  samples: Samples,
  conversion: Conversion,
) -> Samples fails io.Error {
  end = unmoved_size(shape, progress)
  size = min(end, max_size)
  Samples {
    ..samples,
    has_unmoved_start: not has_misfit(file, shape.from, conversion, 0, size),
    has_unmoved_end: not has_misfit(file, shape.from, conversion, end - size, end),
  }
}
