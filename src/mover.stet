// Moves the records to their new places, a batch at a time.
import io
import ./disk
import ./fingerprint
import ./journal { Journal, State }
import ./moves { Batch, Progress }
import ./record { Conversion }
import ./refusal { BadRecord, Refusal }

// These are kept from one batch to the next, to save allocating them.
data Buffers { old_records: List<u8> = [], new_records: List<u8> = [] }

fn set_size(edit buffer: List<u8>, size: Size) {
  buffer.grow_to(size, 0)
  buffer.truncate(size)
}

fn commit(file: io.File, edit log: Journal, progress: Progress, batch_checksum: u64 = 0) {
  plan = log.state.plan
  (size, own_size) = (file.size(), plan.shape.new_file_size())
  if size > own_size { fail Refusal.added_to(own_size) }
  if size < own_size { fail Refusal.other_file }
  sample_checksum = fingerprint.file_checksum(file, plan.shape, progress)
  log.commit(State { plan, stage: :moving, progress, batch_checksum, sample_checksum })
}

// Every record passed the check, so one only fails here if another program has changed it since.
fn convert_batch(conversion: Conversion, batch: Batch, edit buffers: Buffers) fails BadRecord {
  set_size(edit buffers.new_records, batch.count() * conversion.to.size)
  for index in 0..batch.count() {
    conversion.convert_at(index, buffers.old_records, edit buffers.new_records) catch misfit {
      fail BadRecord { number: batch.first + index + 1, misfit }
    }
  }
}

fn move_batch(
  file: io.File,
  edit log: Journal,
  conversion: Conversion,
  batch: Batch,
  edit buffers: Buffers,
) {
  shape = log.state.plan.shape
  is_journaled = log.state.progress.journaled > 0
  if is_journaled {
    buffers.old_records = log.read_batch()
  } else {
    set_size(edit buffers.old_records, batch.count() * shape.old_size)
    disk.read_into(file, batch.first * shape.old_size, edit buffers.old_records)
  }

  convert_batch(conversion, batch, edit buffers)

  if shape.overlaps(batch) and not is_journaled {
    checksum = log.write_batch(buffers.old_records)
    commit(file, edit log, Progress { pending: batch.end, journaled: batch.count() }, checksum)
  }

  file.write_at(batch.first * shape.new_size, buffers.new_records)
  file.sync()
  commit(file, edit log, Progress { pending: batch.first })
}

// Moves every record that's still pending.
pub fn finish(file: io.File, edit log: Journal, conversion: Conversion) {
  // This ends the stage `reserving`. On a resume it's needed too, since an earlier run may have
  // left a state that can be read but isn't durable yet.
  commit(file, edit log, log.state.progress, log.state.batch_checksum)

  var buffers = Buffers {}
  while log.state.progress.next_batch(log.state.plan.capacity) is some(batch) {
    move_batch(file, edit log, conversion, batch, edit buffers)
  }

  log.shrink()
}
