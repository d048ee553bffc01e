// The convert command.
import io
import ./amount { Width }
import ./fingerprint
import ./journal { Journal }
import ./mover
import ./prepare
import ./record { Conversion }
import ./refusal { Refusal }

// Returns the journal of an earlier run, if that got as far as moving records.
fn resume(path: Path, edit file: io.File, conversion: Conversion) -> Journal? {
  log = try journal.open_to_write(path)
  fingerprint.verify(log.state, file, conversion)
  if log.state.stage is :moving { return log }

  prepare.undo(path, edit file, log.state.plan.shape)
  none
}

// The lock keeps out other conversions. The billing program may know nothing of locks, so the
// kernel is also asked whether anyone has the file open for writing.
fn open_alone(path: Path) -> io.File {
  if io.is_open_for_writing(path) == true { fail Refusal.in_use }
  file = io.open_to_write(path, create: false)
  file.lock(wait: 0s) catch io.Error { reason: :busy, .. } { fail Refusal.in_use }
  file
}

// Returns the number of records.
pub fn run(path: Path, conversion: Conversion, batch_size: Width) -> Size {
  // No record moves unless this run has done the check and the reservation, or an earlier one has.
  claim before mover.finish(_, log, _) { prepare.begin returned _ or log.state.stage is :moving }

  var file = open_alone(path)
  var log =
    resume(path, edit file, conversion) else prepare.begin(path, edit file, conversion, batch_size)
  mover.finish(file, edit log, conversion)
  log.state.plan.shape.count
}
