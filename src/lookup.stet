// Reads one record, wherever it is at the moment, or just how far the conversion has come.
//
// A lookup takes no lock, so it can't hold up a conversion or wait for one that's suspended. It
// reads the journal's state before and after the record, and tries again if the record has moved in
// between. A record moves at most twice, and its place is only overwritten once it has left.
import file_details
import io
import ./disk
import ./geometry { Geometry, Section }
import ./journal { Journal, State }
import ./matching
import ./moves { Place }
import ./receipt
import ./record { Conversion }
import ./refusal { BadRecord, Refusal }
import ./scan

fn widened(old_record: [u8], section: Section, index: Size, conversion: Conversion) -> List<u8>
    fails BadRecord {
  claim succeeds == conversion.fits(section, old_record)
  claim if succeeds { conversion.is_converted(section, old_record, result) }

  var new_record = List.filled(conversion.to.sizes.of(section), u8(0))
  conversion.convert(section, old_record, edit new_record) catch misfit {
    fail BadRecord { number: index + 1, misfit }
  }

  new_record
}

fn read_unbegun(file: io.File, file_size: Size, index: Size, conversion: Conversion) -> List<u8> {
  claim every contents: List<u8> {
    if succeeds and io.holds(file.name, contents) {
      conversion.from.sizes.divide(file_size) is some(from)
        and conversion.is_converted(from.section(index), from.record(contents, index), result)
    }
  }

  from = scan.measure(file_size, conversion)
  if index >= from.count { fail Refusal.no_such_record(from.count) }
  old_record = disk.read_record(file, from, index)
  widened(old_record, from.section(index), index, conversion)
}

fn read_converted(file: io.File, to: Geometry, index: Size) -> List<u8> {
  claim every contents: List<u8> {
    if succeeds and io.holds(file.name, contents) { result == to.record(contents, index) }
  }

  if index >= to.count { fail Refusal.no_such_record(to.count) }
  disk.read_record(file, to, index)
}

fn place_of(state: State, index: Size) -> Place? {
  if index >= state.plan.shape.count() { return none }
  state.plan.shape.locate(state.progress, index)
}

fn read_begun(file: io.File, log: Journal, index: Size, conversion: Conversion) -> List<u8> {
  claim if succeeds { matching.is_matched(log.state, conversion) }

  // The answer is the record with this index, from where the journal says that it is.
  claim every contents: List<u8> {
    from = log.state.plan.shape.from
    pending = log.state.progress.pending
    first_journaled = pending - log.state.progress.journaled
    if succeeds and io.holds(file.name, contents) {
      if index >= pending {
        result == log.state.plan.shape.to.record(contents, index)
      } else if index >= first_journaled {
        any Journal.read_batch(_) returned batch {
          conversion.is_converted(
            from.section(index),
            record.nth(batch, from.size_of(index), index - first_journaled),
            result,
          )
        }
      } else {
        conversion.is_converted(from.section(index), from.record(contents, index), result)
      }
    }
  }

  matching.verify_quickly(log, file, conversion)
  shape = log.state.plan.shape
  place = place_of(log.state, index) else fail Refusal.no_such_record(shape.count())
  (section, old_size) = (shape.from.section(index), shape.from.size_of(index))
  match place {
    :unmoved(at) => widened(disk.read_range(file, at, old_size), section, index, conversion)
    :in_journal(at) => widened(log.read_batch()[at..at + old_size], section, index, conversion)
    :moved(at) => disk.read_range(file, at, shape.to.size_of(index))
  }
}

// What a lookup goes by. A reservation and its journal can come and go between two looks, so with
// no journal, the file's size isn't enough to show that nothing has happened.
type View = no_journal(io.Stat) | begun(file_size: Int, state: State)

fn view_of(stat: io.Stat, found: State?) -> View {
  if found is some(state) { :begun(stat.size, state) } else { :no_journal(stat) }
}

fn current_view(path: Path, file: io.File) -> View {
  state = journal.open_to_read(path)?.state
  view_of(file.stat(), state)
}

fn has_stayed(index: Size, before: View, after: View) -> Bool {
  if before is :begun(_, first) and after is :begun(_, second) {
    return first.plan == second.plan and place_of(first, index) == place_of(second, index)
  }

  before == after
}

// Returns none if a running conversion got in the way.
fn attempt(path: Path, file: io.File, index: Size, conversion: Conversion) -> List<u8>? {
  stat = file.stat()
  found = journal.open_to_read(path)
  before = view_of(stat, found?.state)
  new_record = match found {
    some(log) => read_begun(file, log, index, conversion)
    none => match receipt.find_or_refuse(file, conversion) {
      some(to) => read_converted(file, to, index)
      none => read_unbegun(file, stat.size, index, conversion)
    }
  } catch e {
    if current_view(path, file) == before { fail e }
    return none
  }

  if has_stayed(index, before, current_view(path, file)) { new_record } else { none }
}

// Returns a record in the new layout, whether or not it has been converted yet.
pub fn run(path: Path, index: Size, conversion: Conversion) -> List<u8> {
  claim never uses files except [files.read]

  // The answer is one that was read for this index.
  claim if succeeds {
    read_begun(_, _, index, conversion) returned result
      or read_unbegun(_, _, index, conversion) returned result
      or read_converted(_, _, index) returned result
  }

  // With no journal, the records are taken for new ones just if the file has a receipt.
  claim before read_unbegun(_, _, _, _) { last receipt.find_or_refuse(_, conversion) returned none }
  claim before read_converted(_, to, _) {
    last receipt.find_or_refuse(_, conversion) returned some(to)
  }

  file = file_details.open_regular_file(path)
  loop {
    if attempt(path, file, index, conversion) is some(new_record) { return new_record }
  }
}

// Returns a state that has been matched to the file, or none if no conversion has begun.
pub fn matched_state(path: Path) -> State? {
  claim never uses files except [files.read]
  claim if succeeds {
    match result {
      some(state) => matching.compare_state(state, _) returned _
      none => journal.open_to_read returned none
    }
  }

  file = file_details.open_regular_file(path)
  loop {
    stat = file.stat()
    log = try journal.open_to_read(path)
    matching.verify_without_layouts(log, file) catch e {
      if current_view(path, file) == view_of(stat, log.state) { fail e }
      continue
    }

    return log.state
  }
}
