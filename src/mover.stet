// Moves the records to their new places, a batch at a time.
import io
import ./amount { Width }
import ./disk
import ./geometry { Section }
import ./identity
import ./journal { Journal, State }
import ./moves { Batch, Progress }
import ./record { Conversion }
import ./refusal { BadRecord, Refusal }
import ./sample { Samples }

// These are kept from one batch to the next, to save allocating them.
data Buffers { old_records: List<u8> = [], new_records: List<u8> = [] }

fn commit(
  file: io.File,
  edit log: Journal,
  progress: Progress,
  samples: Samples,
  batch_checksum: u64 = 0,
) {
  claim if succeeds {
    log.state.plan == old log.state.plan
      and log.state.progress == progress
      and log.state.stage is :moving
      and log.state.batch_checksum == batch_checksum
  }

  claim never uses files except [files.read, Journal.commit]
  claim Journal.commit.calls.size <= 1

  // The conversion doesn't go on if another program has added to the file, or cut it.
  claim before Journal.commit(_, state) {
    last io.File.size returned state.plan.shape.new_file_size()
  }

  (plan, file_id) = (log.state.plan, identity.of(file))
  (size, own_size) = (file.size(), plan.shape.new_file_size())
  if size > own_size { fail Refusal.added_to(own_size) }
  if size < own_size { fail Refusal.other_file }
  sample_checksum = sample.checksum(file, plan.shape, progress, samples)
  log.commit(State {
    ..log.state,
    stage: :moving,
    progress,
    batch_checksum,
    sample_checksum,
    samples,
    file_id,
  })
}

// Reads the batch's old records from the place where the journal says that they are.
fn read_old_records(file: io.File, log: Journal, batch: Batch, edit old_records: List<u8>) {
  claim never uses files except [files.read]
  claim if succeeds and log.state.progress.journaled > 0 {
    any Journal.read_batch(_) returned journaled { journaled == old_records }
  }

  claim every contents: List<u8> {
    from = log.state.plan.shape.from
    if succeeds and log.state.progress.journaled == 0 and io.holds(file.name, contents) {
      old_records.size == batch.count() * from.size_of(batch.first)
        and appears_at(contents, old_records, from.start(batch.first))
    }
  }

  if log.state.progress.journaled > 0 {
    old_records = log.read_batch()
  } else {
    from = log.state.plan.shape.from
    disk.set_size(edit old_records, batch.count() * from.size_of(batch.first))
    disk.read_into(file, from.start(batch.first), edit old_records)
  }
}

// Every record passed the check, so one only fails here if another program has changed it since.
fn convert_batch(conversion: Conversion, section: Section, batch: Batch, edit buffers: Buffers)
    fails BadRecord {
  claim if succeeds {
    buffers.new_records.size == batch.count() * conversion.to.sizes.of(section)
      and conversion.are_converted(section, buffers.old_records, buffers.new_records, batch.count())
  }

  claim buffers.old_records == old buffers.old_records
  claim succeeds == conversion.all_fit(section, buffers.old_records, batch.count())

  disk.set_size(edit buffers.new_records, batch.count() * conversion.to.sizes.of(section))
  for index in 0..batch.count() {
    conversion.convert_at(
      section,
      index,
      buffers.old_records,
      edit buffers.new_records,
    ) catch misfit {
      fail BadRecord { number: batch.first + index + 1, misfit }
    }
  }
}

// The only write of records to their file.
fn overwrite(file: io.File, log: Journal, at: Size, new_records: [u8]) {
  proved require log.state.plan.shape.is_spare(log.state.progress, at, at + new_records.size)
  claim never uses files except [io.File.write_at, io.File.sync]
  claim before io.File.write_at(written, start, bytes) {
    written.name == file.name and start == at and bytes == new_records
  }

  claim if succeeds { io.File.write_at returned _ }
  claim if succeeds {
    after io.File.write_at(_, _, _) returned _ { io.File.sync returned _ }
  }

  file.write_at(at, new_records)
  file.sync()
}

// Past its old records, a batch's new place has what's left of those that have moved. Zeros replace
// that, so that the journal tells all that the place can hold while it's half written.
fn clear_leftovers(file: io.File, log: Journal) {
  claim never uses files except [disk.write_zeros]
  claim before disk.write_zeros(cleared, start, end) {
    cleared.name == file.name and log.state.plan.shape.is_spare(log.state.progress, start, end)
  }

  (shape, progress) = (log.state.plan.shape, log.state.progress)
  start = shape.from.start(progress.pending)
  end = min(shape.to.start(progress.pending), shape.old_file_size())
  if start < end { disk.write_zeros(file, start, end) }
}

fn move_batch(
  file: io.File,
  edit log: Journal,
  conversion: Conversion,
  batch: Batch,
  edit buffers: Buffers,
) {
  proved require log.state.plan.shape.next_batch(
    log.state.progress,
    min(batch.count(), log.state.plan.capacity),
  ) == batch
  proved require log.state.plan.shape.is_for(conversion)
  claim never uses files except [
    read_old_records,
    clear_leftovers,
    Journal.write_batch,
    commit,
    overwrite,
  ]
  claim if succeeds {
    log.state.plan == old log.state.plan and log.state.stage is :moving
  }

  claim before Journal.commit(_, state) { state.stage is :moving }

  // The journal gets the batch's old records, and the file gets each one, converted, at the new
  // place for its number.
  claim before read_old_records(from, journal, read, _) {
    from.name == file.name
      and journal.state == old log.state
      and read == batch
      and overwrite never called
  }

  claim before clear_leftovers(cleared, journal) {
    cleared.name == file.name
      and journal.state == old log.state
      and commit never called
      and overwrite never called
  }

  claim before Journal.write_batch(_, journaled) {
    any read_old_records(_, _, _, old_records) returned _ { journaled == old_records }
  }

  claim before overwrite(to, _, at, new_records) {
    geometry = old log.state.plan.shape.to
    to.name == file.name
      and at == geometry.start(batch.first)
      and new_records.size == batch.count() * geometry.size_of(batch.first)
      and any read_old_records(_, _, _, old_records) returned _ {
        conversion.are_converted(
          geometry.section(batch.first),
          old_records,
          new_records,
          batch.count(),
        )
      }
  }

  // The journal never says that records are somewhere until they're durable there.
  claim before commit(_, _, progress, _, checksum) {
    if progress.journaled > 0 {
      Journal.write_batch returned checksum
        and progress == Progress { pending: batch.end, journaled: batch.count() }
    } else {
      overwrite returned _ and progress.pending == batch.first
    }
  }

  shape = log.state.plan.shape
  is_journaled = log.state.progress.journaled > 0
  read_old_records(file, log, batch, edit buffers.old_records)
  convert_batch(conversion, shape.from.section(batch.first), batch, edit buffers)

  samples = Samples { ..sample.usual, changed_byte: log.state.samples.changed_byte }
  if shape.overlaps(batch) and not is_journaled {
    clear_leftovers(file, log)
    checksum = log.write_batch(buffers.old_records)
    progress = Progress { pending: batch.end, journaled: batch.count() }
    commit(file, edit log, progress, samples, checksum)
  }

  start = shape.to.start(batch.first)
  proof moves.target_is_spare(shape, log.state.progress, batch, buffers.new_records.size)
  overwrite(file, log, start, buffers.new_records)

  changed_byte = samples.changed_byte
    else sample.find_changed_byte(shape, start, buffers.old_records, buffers.new_records)
  commit(file, edit log, Progress { pending: batch.first }, Samples { ..samples, changed_byte })
}

// Commits the progress that the journal already has.
fn confirm(file: io.File, edit log: Journal, samples: Samples) {
  claim never uses files except [commit]
  claim before commit(_, _, progress, _, checksum) {
    progress == old log.state.progress and checksum == old log.state.batch_checksum
  }

  commit(file, edit log, log.state.progress, samples, log.state.batch_checksum)
}

// Moves every record that's still pending. A batch can't outgrow the journal's room for it.
pub fn move_all(file: io.File, edit log: Journal, conversion: Conversion, batch_size: Width) {
  require log.state.plan.shape.is_for(conversion)
  proved require log.state.plan.shape.is_for(conversion)
  claim if succeeds {
    log.state.stage is :moving and log.state.progress.pending == 0
  }

  claim never uses files except [files.read, confirm, move_batch, Journal.shrink]

  // No record moves until both copies of the state say `moving`, and they never say otherwise
  // again.
  claim before move_batch(_, _, _, _, _) { Journal.commit returned _ }
  claim before Journal.commit(_, state) { state.stage is :moving }

  // This ends the stage `reserving`. On a resume it's needed too, since an earlier run may have
  // left a state that can be read but isn't durable yet.
  confirm(file, edit log, log.state.samples)

  capacity = (batch_size / conversion.to.sizes.body).clamp(1, log.state.plan.capacity)
  var buffers = Buffers {}
  while log.state.plan.shape.next_batch(log.state.progress, capacity) is some(batch) {
    invariant capacity <= log.state.plan.capacity
    invariant log.state.plan == old log.state.plan and log.state.stage is :moving

    move_batch(file, edit log, conversion, batch, edit buffers) catch BadRecord(bad) {
      State { plan, progress, samples, .. } = log.state
      confirm(file, edit log, sample.for_mending(file, plan.shape, progress, samples, conversion))
      fail bad
    }
  }

  log.shrink()
}
