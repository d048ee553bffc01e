// Compares the file with the batch that's in the journal, which a resume would write over it. This
// is the last part of the match in src/matching.stet.
//
// That batch may be half written, so no checksum can cover its place. But a disk keeps or loses
// whole sectors, and a write that stops has written its start. So each sector has some of its new
// bytes, and then the rest of its old ones.
import io
import ./disk
import ./geometry { Geometry }
import ./identity
import ./journal { Journal, State }
import ./layout { Layout }
import ./record { Conversion }
import ./refusal { Refusal }

const sector_size = 512

// A part of the file that's all in one sector.
data Piece { start: Int, end: Int }

// Returns true if a write of `after` over `before` could have stopped with `found`.
fn is_partly_written(found: [u8], before: [u8], after: [u8]) -> Bool {
  require found.size == before.size, found.size == after.size
  claim result == any stop in 0..=found.size {
    found[..stop] == after[..stop] and found[stop..] == before[stop..]
  }

  for at, byte in found {
    if byte != after[at] { return found[at..] == before[at..] }
  }

  true
}

// A few disks can tear a sector too.
fn is_mixed(found: [u8], before: [u8], after: [u8]) -> Bool {
  for at, byte in found {
    if byte != before[at] and byte != after[at] { return false }
  }

  true
}

// Returns the first piece that no write of `after` at `start` could have left. The file had
// `before` there, and then zeros. A correction can look like a torn sector, so only the
// conversion's own file may have one.
fn find_stray(file: io.File, start: Int, before: [u8], after: [u8], is_own: Bool) -> Piece?
    fails io.Error {
  var at = 0
  while at < after.size {
    end = min(at + sector_size - (start + at) % sector_size, after.size)
    var earlier = copy before[min(at, before.size)..min(end, before.size)]
    earlier.grow_to(end - at, 0)

    // A reader may have been overtaken by a running conversion's write.
    var previous = List<u8>()
    loop {
      found = disk.read_range(file, start + at, end - at)
      if is_partly_written(found, earlier, after[at..end]) { break }
      if is_own and is_mixed(found, earlier, after[at..end]) { break }
      if found == previous { return Piece { start: start + at, end: start + end } }
      previous = found
    }

    at = end
  }

  none
}

fn find_stray_in_batch(
  file: io.File,
  state: State,
  old_records: [u8],
  conversion: Conversion,
  is_own: Bool,
) -> Piece? fails io.Error {
  (shape, first) = (state.plan.shape, state.progress.first_journaled())
  var new_records = List.filled(state.progress.journaled * shape.to.size_of(first), u8(0))
  for index in 0..state.progress.journaled {
    conversion.convert_at(shape.from.section(first), index, old_records, edit new_records) catch _ {
      panic("a batch is converted before it's journaled")
    }
  }

  // Past the old records, an earlier version left whatever had been there.
  (old_start, new_start) = (shape.from.start(first), shape.to.start(first))
  (left, covered) = (old_records[..new_start - old_start], old_records[new_start - old_start..])
  if state.plan.is_from_earlier_version() and state.progress.pending < shape.count() {
    new_records.truncate(covered.size)
  }

  find_stray(file, old_start, left, left, is_own)
    else find_stray(file, new_start, covered, new_records, is_own)
}

// Returns true if the piece belongs to well-formed records, and garbage there would have shown.
fn holds_records(file: io.File, piece: Piece, geometry: Geometry, layout: Layout) -> Bool
    fails io.Error {
  end = min(piece.end, geometry.file_size())
  if piece.start >= end { return false }
  unchanged = Conversion(layout, layout) catch _ { panic("a layout matches itself") }
  var would_show = false
  for index in geometry.index_at(piece.start)..=geometry.index_at(end - 1) {
    (section, start) = (geometry.section(index), geometry.start(index))
    var found = disk.read_record(file, geometry, index)
    if not unchanged.can_convert(section, found) { return false }
    for at in max(piece.start - start, 0)..min(end - start, found.size) { found[at] = 0 }
    if not unchanged.can_convert(section, found) { would_show = true }
  }

  would_show
}

// Fails if writing the journal's batch would destroy records that aren't in the journal. The state
// has to have been matched to the file and the layouts.
pub fn compare_batch(log: Journal, file: io.File, conversion: Conversion) {
  claim never uses files except [files.read]

  // Only the file that the batch was being written to may have a stray piece.
  claim if succeeds {
    find_stray never returned some(_) or identity.is_own_file returned true
  }

  if log.state.progress.journaled == 0 { return }

  // A damaged batch is never written, and doesn't stop a lookup of any other record.
  old_records = log.read_batch() catch Refusal(:damaged_journal(_)) { return }
  is_own = identity.is_own_file(log.state.file_id, file)
  stray = find_stray_in_batch(file, log.state, old_records, conversion, is_own) else return

  // A power cut may leave garbage where a file was being written, but it doesn't make up records.
  shape = log.state.plan.shape
  if not is_own
      or holds_records(file, stray, shape.from, conversion.from)
      or holds_records(file, stray, shape.to, conversion.to) {
    fail Refusal.other_file
  }
}
