// The convert command.
import io
import ./amount { Width }
import ./fingerprint
import ./journal { Journal }
import ./mover
import ./prepare
import ./protection
import ./record { Conversion }
import ./refusal { Refusal }

// True if this journal was found beside the file, and has been matched to it and to the layouts.
spec fn is_matched(log: Journal, conversion: Conversion) -> Bool {
  (any journal.open_to_write(_) returned some(found) { found.state == log.state })
    and fingerprint.verify(log.state, _, conversion) returned _
}

// Returns the journal of an earlier run, if that got as far as moving records.
fn resume(path: Path, edit file: io.File, conversion: Conversion) -> Journal? {
  claim never uses files except [
    files.read,
    journal.open_to_write,
    prepare.undo,
    protection.protect,
  ]
  claim before protection.protect {
    any journal.open_to_write(_) returned some(log) { is_matched(log, conversion) }
  }

  claim before prepare.undo(_, _, log) { is_matched(log, conversion) }
  claim if succeeds {
    match result {
      some(log) => is_matched(log, conversion) and log.state.stage is :moving
      none => journal.open_to_write returned none or prepare.undo returned _
    }
  }

  log = try journal.open_to_write(path)
  fingerprint.verify(log.state, file, conversion)
  if log.state.stage is :reserving {
    prepare.undo(path, edit file, log)
    return none
  }

  if not log.state.is_finished() { protection.protect(file) }
  log
}

// The lock keeps out other conversions. The billing program may know nothing of locks, so the
// kernel is also asked whether anyone has the file open for writing.
fn open_alone(path: Path) -> io.File {
  claim never uses files except [files.read, io.is_open_for_writing, io.open_to_write, io.File.lock]

  if io.is_open_for_writing(path) == true { fail Refusal.in_use }
  file = io.open_to_write(path, create: false)
  file.lock(wait: 0s) catch io.Error { reason: :busy, .. } { fail Refusal.in_use }
  file
}

// Returns the number of records.
pub fn run(path: Path, conversion: Conversion, batch_size: Width) -> Size {
  claim never uses files except [
    open_alone,
    resume,
    prepare.begin,
    mover.finish,
    protection.release,
  ]
  claim before resume(_, _, _) { io.File.lock returned _ }

  // No record moves unless this run has done the check and the reservation, or an earlier one has
  // and left a journal that matches.
  claim before mover.finish(_, log, _, _) {
    (any prepare.begin(_, _, _, _) returned begun { begun.state == log.state })
      or (log.state.stage is :moving and is_matched(log, conversion))
  }

  // Once a record may have moved, the conversion is never begun again or undone.
  claim before prepare.begin(_, _, _, _) { resume returned none and mover.finish never called }
  claim before prepare.undo(_, _, _) { mover.finish never called }
  claim if succeeds { mover.finish returned _ }

  var file = open_alone(path)
  var log =
    resume(path, edit file, conversion) else prepare.begin(path, edit file, conversion, batch_size)
  mover.finish(file, edit log, conversion, batch_size)
  protection.release(file)
  log.state.plan.shape.count
}
