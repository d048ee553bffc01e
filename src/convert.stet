// The convert command.
import io
import ./amount { Width }
import ./journal
import ./mover
import ./prepare
import ./record { Conversion }
import ./refusal { Refusal }

// Returns the number of records.
pub fn run(path: Path, conversion: Conversion, batch_size: Width) -> Size {
  var file = io.open_to_write(path, create: false)
  file.lock(wait: 0s) catch io.Error { reason: :busy, .. } { fail Refusal.in_use }
  if journal.open_to_write(path) is not none { fail Refusal.already_begun }

  var log = prepare.begin(path, edit file, conversion, batch_size)
  mover.finish(file, edit log, conversion)
  log.state.plan.shape.count
}
