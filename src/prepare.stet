// All that comes before the first record moves: the check, the journal, the protection and the
// space. A step that can't go on backs out of as much as has been done by then.
import io
import ./amount { Width }
import ./disk
import ./fingerprint
import ./geometry
import ./journal { Journal, Plan, State }
import ./moves { Progress, Shape }
import ./protection
import ./receipt
import ./record { Conversion }
import ./refusal { Refusal }
import ./sample
import ./scan

fn make_plan(count: Size, conversion: Conversion, batch_size: Width) -> Plan fails Refusal {
  sizes = conversion.to.sizes
  if sizes.file_size(count) > geometry.max_file_size {
    fail Refusal.no_space("the file would be too large")
  }

  shape = Shape(count, conversion.from.sizes, sizes)
  Plan {
    layouts_checksum: fingerprint.layouts_checksum(conversion),
    shape,
    capacity: max(min(batch_size / sizes.body, shape.to.body_count()), 1),
    old_layout_size: conversion.from.source.size,
    new_layout_size: conversion.to.source.size,
  }
}

// A reservation that's bound to fail would fill the disk for everyone else on its way.
fn refuse_if_short_of_space(file: io.File, plan: Plan) fails Refusal {
  needed = plan.shape.new_file_size() - plan.shape.old_file_size() + plan.journal_size()
  if Disk.free_space(file.handle) is :ok(free) and free < needed {
    fail Refusal.no_space("{needed} bytes are needed, and {free} are free")
  }
}

// True if the reserved space has been cut off, or a receipt shows that the file never changed.
spec fn has_no_reservation() -> Bool {
  Disk.truncate_and_reopen returned :ok(_) or receipt.current returned some(_)
}

// Cuts off the reserved space and releases the file. Only then does it remove the journal, which
// knows how the file was.
pub fn undo(path: Path, edit file: io.File, log: Journal) {
  // No record has moved. The cut is at the end of the old records, and follows a search for
  // anything that has been added there, which is only tested.
  proved require log.state.stage is :reserving
  claim never uses files except [
    files.read,
    Disk.truncate_and_reopen,
    receipt.leave_protected,
    protection.release,
    journal.remove,
  ]
  claim before Disk.truncate_and_reopen(_, size) {
    size == log.state.plan.shape.from.file_size() and disk.refuse_if_added_to(_, size) returned _
  }

  claim before protection.release { has_no_reservation() }
  claim before journal.remove(_) { has_no_reservation() and protection.release returned _ }

  claim if succeeds { journal.remove returned _ }

  // Even a cut of nothing changes the file's time, and so ends its receipt.
  old_size = log.state.plan.shape.old_file_size()
  if receipt.current(file) is none {
    // The search takes a while, and doesn't see what's added once it has begun.
    file.fail_if_changed(() => disk.refuse_if_added_to(file, old_size))
    match Disk.truncate_and_reopen(file.handle, old_size) {
      :ok(handle) => file = io.File.of(handle, path.display())
      :failed(reason) => fail file.error(reason)
    }
  }

  if log.state.original_receipt is some(earlier) {
    receipt.leave_protected(file, old_size, earlier, log.state.protection)
  }

  protection.release(file, log.state.protection)
  journal.remove(path, log)
}

fn first_state(file: io.File, plan: Plan) -> State fails io.Error {
  claim never uses files except [files.read, protection.choose]
  claim if succeeds {
    result.plan == plan
      and result.stage is :reserving
      and result.progress == Progress { pending: plan.shape.count() }
  }

  progress = Progress { pending: plan.shape.count() }
  State {
    plan,
    stage: :reserving,
    progress,
    batch_checksum: 0,
    sample_checksum: sample.checksum(file, plan.shape, progress, sample.usual),
    samples: sample.usual,
    protection: protection.choose(file),
    original_receipt: receipt.current(file),
  }
}

// The check takes a while, and the journal's name belongs to whichever file has this one now.
fn create_journal(path: Path, file: io.File, state: State, conversion: Conversion) -> Journal {
  if not disk.has_name(file, path) { fail Refusal.lost_name }
  log = journal.create(path, state, conversion.from.source + conversion.to.source)
  if not disk.has_name(file, path) {
    // Nothing has been done to the file yet, so only the journal has to go.
    journal.remove(path, log)
    fail Refusal.lost_name
  }

  log
}

// Protects the file, and fails if anything was written to it since its check began.
fn protect_unchanged(path: Path, edit file: io.File, log: Journal, checked: io.Stat) {
  proved require log.state.stage is :reserving

  protection.protect(file, log.state.protection) catch e { give_up(path, edit file, log, e) }
  if file.stat() != checked {
    // No space has been reserved, and the file now holds another program's work. So this can't use
    // `undo`, which would cut it to the size that was checked, and give it its old receipt.
    protection.release(file, log.state.protection)
    journal.remove(path, log)
    fail file.error(:changed)
  }
}

fn reserve_space(path: Path, edit file: io.File, log: Journal) {
  proved require log.state.stage is :reserving

  shape = log.state.plan.shape
  disk.reserve(file, shape.old_file_size(), shape.new_file_size()) catch io.Error(e) {
    give_up(path, edit file, log, e)
  }
}

// A change to the file that fails may be partly done, so it's undone just as it is after a kill.
fn give_up(path: Path, edit file: io.File, log: Journal, cause: io.Error) -> never {
  proved require log.state.stage is :reserving

  undo(path, edit file, log)
  fail Refusal.no_space(cause.unquoted())
}

// Returns a journal in the stage `reserving`, once all of the space is reserved.
pub fn begin(path: Path, edit file: io.File, conversion: Conversion, batch_size: Width) -> Journal {
  // Nothing is written until the check has passed, and a failure to reserve is never ignored.
  claim never uses files except [
    files.read,
    journal.create,
    journal.remove_draft,
    journal.remove,
    protection.choose,
    protection.protect,
    protection.release,
    disk.reserve,
    undo,
  ]
  claim before journal.create(_, _) { scan.check returned _ }
  claim before disk.reserve(_, _, _) { scan.check returned _ }
  claim if succeeds {
    last disk.reserve(_, _, size) returned _ and size == result.state.plan.shape.new_file_size()
  }

  // The journal is for just the records that were checked, and says that none has moved.
  claim before journal.create(_, state) {
    any scan.check(_, checked_for) returned report {
      checked_for == conversion
        and state.plan.shape.count() == report.count
        and state.plan.shape.is_for(conversion)
        and state.stage is :reserving
        and state.progress == Progress { pending: report.count }
    }
  }

  claim if succeeds { journal.create(_, result.state) returned _ }
  claim if succeeds { result.state.plan.shape.is_for(conversion) }

  // The journal knows how to undo the protection, which comes before any change to the file.
  claim before protection.protect(_, chosen) {
    any journal.create(_, state) returned _ { state.protection == chosen }
  }

  claim before disk.reserve(_, _, _) {
    journal.create never returned _ or protection.protect returned _
  }

  claim if succeeds {
    protection.protect returned _ and protection.release never called
  }

  // The only journal that it removes is one that it has made.
  claim before journal.remove(_) { journal.create returned _ }

  // A conversion never goes ahead with its journal removed.
  claim if succeeds { journal.remove never called }

  // The zeros begin where the old records end, and a reservation that fails is undone.
  claim before disk.reserve(_, start, _) {
    every journal.create(_, state) returned _ { start == state.plan.shape.old_file_size() }
  }

  claim after journal.create(_, _) returned _ {
    (fails or disk.reserve returned _) and (disk.reserve never failed io.Error(_) or undo called)
  }

  // A run that was killed may have left a draft, whose space is needed again.
  journal.remove_draft(path)

  checked = file.stat()
  plan = make_plan(scan.check(file, conversion).count, conversion, batch_size)
  refuse_if_short_of_space(file, plan)

  log = create_journal(path, file, first_state(file, plan), conversion)
  protect_unchanged(path, edit file, log, checked)
  reserve_space(path, edit file, log)
  log
}
