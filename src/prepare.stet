// All that comes before the first record moves: the check, the journal, the protection and the
// space. If any of it fails, the file is put back as it was.
import io
import ./amount { Width }
import ./disk
import ./fingerprint
import ./geometry
import ./journal { Journal, Plan, State }
import ./moves { Progress, Shape }
import ./protection
import ./receipt
import ./record { Conversion }
import ./refusal { Refusal }
import ./sample
import ./scan

fn make_plan(count: Size, conversion: Conversion, batch_size: Width) -> Plan fails Refusal {
  sizes = conversion.to.sizes
  if sizes.file_size(count) > geometry.max_file_size {
    fail Refusal.no_space("the file would be too large")
  }

  shape = Shape(count, conversion.from.sizes, sizes)
  Plan {
    layouts_checksum: fingerprint.layouts_checksum(conversion),
    shape,
    capacity: max(min(batch_size / sizes.body, shape.to.body_count()), 1),
    old_layout_size: conversion.from.source.size,
    new_layout_size: conversion.to.source.size,
  }
}

// A reservation that's bound to fail would fill the disk for everyone else on its way.
fn refuse_if_short_of_space(file: io.File, plan: Plan) fails Refusal {
  needed = plan.shape.new_file_size() - plan.shape.old_file_size() + plan.journal_size()
  if Disk.free_space(file.handle) is :ok(free) and free < needed {
    fail Refusal.no_space("{needed} bytes are needed, and {free} are free")
  }
}

// True if the reserved space has been cut off, or a receipt shows that the file never changed.
spec fn has_no_reservation() -> Bool {
  Disk.truncate_and_reopen returned :ok(_) or receipt.current returned some(_)
}

// Cuts off the reserved space and releases the file. Only then does it remove the journal, which
// knows how the file was.
pub fn undo(path: Path, edit file: io.File, log: Journal) {
  // No record has moved. The cut is at the end of the old records, and follows a search for
  // anything that has been added there, which is only tested.
  proved require log.state.stage is :reserving
  claim never uses files except [
    files.read,
    Disk.truncate_and_reopen,
    receipt.leave_protected,
    protection.release,
    journal.remove,
  ]
  claim before Disk.truncate_and_reopen(_, size) {
    size == log.state.plan.shape.from.file_size() and disk.refuse_if_added_to(_, size) returned _
  }

  claim before protection.release { has_no_reservation() }
  claim before journal.remove(_) { has_no_reservation() and protection.release returned _ }

  claim if succeeds { journal.remove returned _ }

  // Even a cut of nothing changes the file's time, and so ends its receipt.
  old_size = log.state.plan.shape.old_file_size()
  if receipt.current(file) is none {
    // The search takes a while, and doesn't see what's added once it has begun.
    file.fail_if_changed(() => disk.refuse_if_added_to(file, old_size))
    match Disk.truncate_and_reopen(file.handle, old_size) {
      :ok(handle) => file = io.File.of(handle, path.display())
      :failed(reason) => fail file.error(reason)
    }
  }

  if log.state.original_receipt is some(earlier) {
    receipt.leave_protected(file, old_size, earlier, log.state.protection)
  }

  protection.release(file, log.state.protection)
  journal.remove(path, log)
}

// Returns a journal in the stage `reserving`, once all of the space is reserved.
pub fn begin(path: Path, edit file: io.File, conversion: Conversion, batch_size: Width) -> Journal {
  // Nothing is written until the check has passed, and a failure to reserve is never ignored.
  claim never uses files except [
    files.read,
    journal.create,
    journal.remove_draft,
    journal.remove,
    protection.choose,
    protection.protect,
    protection.release,
    disk.reserve,
    undo,
  ]
  claim before journal.create(_, _) { scan.check returned _ }
  claim before disk.reserve(_, _, _) { scan.check returned _ }
  claim if succeeds {
    last disk.reserve(_, _, size) returned _ and size == result.state.plan.shape.new_file_size()
  }

  // The journal is for just the records that were checked, and says that none has moved.
  claim before journal.create(_, state) {
    any scan.check(_, checked_for) returned report {
      checked_for == conversion
        and state.plan.shape.count() == report.count
        and state.plan.shape.is_for(conversion)
        and state.stage is :reserving
        and state.progress == Progress { pending: report.count }
    }
  }

  claim if succeeds { journal.create(_, result.state) returned _ }

  // The journal knows how to undo the protection, which comes before any change to the file.
  claim before protection.protect(_, chosen) {
    any journal.create(_, state) returned _ { state.protection == chosen }
  }

  claim before disk.reserve(_, _, _) {
    journal.create never returned _ or protection.protect returned _
  }

  claim if succeeds {
    protection.protect returned _ and protection.release never called
  }

  // The only journal that it removes is one that it has made.
  claim before journal.remove(_) { journal.create returned _ }

  // A conversion never goes ahead with its journal removed.
  claim if succeeds { journal.remove never called }

  // The zeros begin where the old records end, and a reservation that fails is undone.
  claim before disk.reserve(_, start, _) {
    every journal.create(_, state) returned _ { start == state.plan.shape.old_file_size() }
  }

  claim after journal.create(_, _) returned _ {
    (fails or disk.reserve returned _) and (disk.reserve never failed io.Error(_) or undo called)
  }

  // A run that was killed may have left a draft, whose space is needed again.
  journal.remove_draft(path)

  checked = file.stat()
  plan = make_plan(scan.check(file, conversion).count, conversion, batch_size)
  refuse_if_short_of_space(file, plan)

  progress = Progress { pending: plan.shape.count() }
  samples = sample.usual
  sample_checksum = sample.checksum(file, plan.shape, progress, samples)
  state = State {
    plan,
    stage: :reserving,
    progress,
    batch_checksum: 0,
    sample_checksum,
    samples,
    protection: protection.choose(file),
    original_receipt: receipt.current(file),
  }

  // The check takes a while, and the journal's name belongs to whichever file has this one now.
  if not disk.has_name(file, path) { fail Refusal.lost_name }
  log = journal.create(path, state, conversion.from.source + conversion.to.source)
  if not disk.has_name(file, path) {
    journal.remove(path, log)
    fail Refusal.lost_name
  }

  protection.protect(file, log.state.protection) catch e {
    undo(path, edit file, log)
    fail Refusal.no_space(e.unquoted())
  }

  // All that takes a while, and what was written meanwhile hasn't been checked.
  if file.stat() != checked {
    protection.release(file, log.state.protection)
    journal.remove(path, log)
    fail file.error(:changed)
  }

  disk.reserve(file, plan.shape.old_file_size(), plan.shape.new_file_size()) catch io.Error(e) {
    undo(path, edit file, log)
    fail Refusal.no_space(e.unquoted())
  }

  log
}
