// The convert command. A run locks the file, resumes or begins its conversion, moves the records,
// and finishes by releasing the file. Then it removes the journal, if that was asked for.
import io
import ./amount { Width }
import ./disk
import ./journal { Journal, State }
import ./locking
import ./matching
import ./mover
import ./prepare
import ./protection
import ./receipt { Receipt }
import ./record { Conversion }
import ./refusal { Refusal }
import ./scan

// The conversion has finished, but its journal may still be there.
pub data FailedRemoval { name: Text, reason: Text }

fn failed_removal(path: Path, reason: Str) -> FailedRemoval {
  FailedRemoval { name: journal.path_beside(path).display(), reason }
}

// True if this journal was found beside the file, and has been matched to it and to the layouts.
// Only what it says of the protection may have changed since.
spec fn is_found_and_matched(log: Journal, conversion: Conversion) -> Bool {
  any journal.open_to_write(_) returned some(found) {
    log.state == State { ..found.state, protection: log.state.protection }
      and matching.is_fully_matched(found.state, conversion)
  }
}

// Returns the journal of an earlier run, if that got as far as moving records.
fn resume(path: Path, edit file: io.File, conversion: Conversion) -> Journal? {
  claim never uses files except [files.read, journal.open_to_write, prepare.undo, protect_again]
  claim before protect_again(_, log) {
    is_found_and_matched(log, conversion) and not log.state.has_moved_all()
  }

  claim before prepare.undo(_, _, log) { is_found_and_matched(log, conversion) }
  claim if succeeds {
    match result {
      some(log) => is_found_and_matched(log, conversion) and log.state.stage is :moving
      none => journal.open_to_write returned none or prepare.undo returned _
    }
  }

  claim if succeeds and result is some(log) { log.state.plan.shape.is_for(conversion) }

  var log = try journal.open_to_write(path)
  if not disk.has_name(file, path) { fail Refusal.lost_name }
  matching.verify_fully(log, file, conversion)
  if log.state.stage is :reserving {
    prepare.undo(path, edit file, log)
    return none
  }

  if not log.state.has_moved_all() { protect_again(file, edit log) }
  log
}

// An earlier version may have begun the conversion, or the file may have lost its protection since.
fn protect_again(file: io.File, edit log: Journal) {
  claim never uses files except [protection.choose, Journal.commit_protection, protection.protect]
  claim log.state == State { ..old log.state, protection: log.state.protection }
  claim if succeeds { protection.protect returned _ }

  if log.state.protection is not :read_only(_) { log.commit_protection(protection.choose(file)) }
  protection.protect(file, log.state.protection)
}

// A finished file is finished again if it has no receipt, as when it's a copy or an earlier version
// converted it. Otherwise it would pass for old records once it was parted from its journal.
fn needs_finishing(state: State, file: io.File) -> Bool fails io.Error {
  claim if succeeds { result or state.is_finished() }

  not state.is_finished() or receipt.current(file) is none
}

// The file may be renamed at any moment, so it gets its receipt before it loses its mark.
fn finish(file: io.File, edit log: Journal, conversion: Conversion) {
  proved require log.state.has_moved_all()
  claim never uses files except [
    files.read,
    receipt.leave_protected,
    protection.release,
    Journal.commit_protection,
  ]
  claim before protection.release {
    receipt.leave_protected(_, _, Receipt(conversion), _) returned _
  }

  claim if succeeds { log.state == State { ..old log.state, protection: :off } }

  size = log.state.plan.shape.new_file_size()
  receipt.leave_protected(file, size, Receipt(conversion), log.state.protection)
  protection.release(file, log.state.protection)
  log.commit_protection(:off)
}

// The run may be killed as soon as the journal has gone, so by then something else has to keep the
// converted records from being taken for old ones.
fn retire_journal(path: Path, file: io.File, log: Journal, conversion: Conversion) {
  proved require log.state.is_finished()
  claim never uses files except [files.read, receipt.leave, journal.remove_draft, journal.remove]
  claim before journal.remove(_) {
    matching.is_fully_matched(log.state, conversion)
      and (receipt.leave(_, _, Receipt(conversion)) returned true
        or scan.any_fits(_, conversion) returned false)
  }

  claim if succeeds { journal.remove(path) returned _ }

  converted = file.stat()
  matching.verify_fully(log, file, conversion)

  // `finish` goes on if it can't leave a receipt, and is skipped if a finished file has any. Only
  // leaving it again shows that the matched file has a durable one for this conversion.
  if not receipt.leave(file, converted, Receipt(conversion)) and scan.any_fits(file, conversion) {
    fail failed_removal(path, "the file can't keep a receipt, and could be taken for an old one")
  }

  journal.remove_draft(path)
  if io.stat(path) != converted { fail Refusal.changed_since_converted }
  journal.remove(path, log)
}

// Returns the number of records.
pub fn run(path: Path, conversion: Conversion, batch_size: Width, removes_journal: Bool) -> Size {
  claim never uses files except [
    files.read,
    locking.open_alone,
    resume,
    prepare.begin,
    mover.move_all,
    finish,
    retire_journal,
    io.sync_parent,
  ]
  claim before resume(_, _, _) {
    io.File.lock returned _
      and (Disk.lock returned :done or Disk.lock returned :failed(:unsupported))
  }

  // No record moves unless this run has done the check and the reservation, or an earlier one has
  // and left a journal that matches.
  claim before mover.move_all(_, log, _, _) {
    (any prepare.begin(_, _, _, _) returned begun { begun.state == log.state })
      or (log.state.stage is :moving and is_found_and_matched(log, conversion))
  }

  // Once a record may have moved, the conversion is never begun again or undone.
  claim before prepare.begin(_, _, _, _) {
    resume returned none
      and receipt.find_or_refuse(_, conversion) returned none
      and mover.move_all never called
  }

  claim before prepare.undo(_, _, _) { mover.move_all never called }
  claim if succeeds {
    mover.move_all returned _ or receipt.find_or_refuse(_, conversion) returned some(_)
  }

  // Records only move once the file has been protected, and it isn't released until all have.
  claim before mover.move_all(_, log, _, _) {
    log.state.has_moved_all() or protection.protect returned _
  }

  claim before protection.release { mover.move_all never called or mover.move_all returned _ }

  // Once a record may have moved, the journal only goes if that was asked for, and all have moved.
  claim before journal.remove(_) {
    mover.move_all never called or (removes_journal and mover.move_all returned _)
  }

  claim if succeeds and removes_journal { mover.move_all never called or retire_journal returned _ }

  var file = locking.open_alone(path, conversion)
  var log = resume(path, edit file, conversion) else {
    if receipt.find_or_refuse(file, conversion) is some(converted) {
      // The run that removed the journal may have stopped before that was durable.
      if removes_journal {
        io.sync_parent(path) catch e { fail failed_removal(path, e.unquoted()) }
      }

      return converted.count
    }

    prepare.begin(path, edit file, conversion, batch_size)
  }

  mover.move_all(file, edit log, conversion, batch_size)
  if needs_finishing(log.state, file) { finish(file, edit log, conversion) }

  if removes_journal {
    retire_journal(path, file, log, conversion) catch io.Error(e) {
      fail failed_removal(path, e.unquoted())
    }
  }

  log.state.plan.shape.count()
}
