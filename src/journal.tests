import system { FakeDisk }
import ./geometry { Sizes }

fn disk_with_records() -> FakeDisk {
  var fake = FakeDisk.new()
  fake.files["bills"] = copy "aabbccdd".bytes
  fake
}

with Fs, Disk, FileInfo, FileControl = disk_with_records()

const layouts = "id text 2" + "id  text 3"

fn widening() -> Conversion {
  Conversion(layout.parse("id text 2"), layout.parse("id text 3"))
}

fn plan() -> Plan {
  Plan {
    layouts_checksum: fingerprint.layouts_checksum(widening()),
    shape: Shape(4, Sizes { body: 2 }, Sizes { body: 3 }),
    capacity: 2,
    old_layout_size: 9,
    new_layout_size: 10,
  }
}

fn state_at(pending: Size, journaled: Size = 0, batch_checksum: u64 = 0) -> State {
  State {
    plan: plan(),
    stage: :moving,
    progress: Progress { pending, journaled },
    batch_checksum,
    sample_checksum: 0,
  }
}

fn reopened() -> Journal { open_to_write("bills") else panic("the journal was created") }
fn read_back() -> Journal { open_to_read("bills") else panic("the journal was created") }

fn damage(at: Int) { Fs.files["bills.widen"][at] ^= 1 }

test "a state and its batch outlast a power cut" {
  expect open_to_read("bills") is none
  var journal = create("bills", state_at(4), layouts)
  state = state_at(4, 2, journal.write_batch("ccdd"))
  journal.commit(state)
  Disk.restart(each(0..10))
  expect read_back().state == state and read_back().read_batch() == "ccdd".bytes
}

test "a commit that's cut short leaves the old state or the new, even with one copy damaged" {
  _ = create("bills", state_at(4), layouts)
  if each(none, some(20), some(copy_size + 20)) is some(at) { damage(at) }
  var journal = reopened()
  Disk.garbles_torn_writes = true
  Disk.power_loss_after = each(0..4)
  journal.commit(state_at(2)) catch _ {}
  Disk.restart(each(0..10))
  expect read_back().state.progress.pending is 4 | 2
}

test "damage to one copy never brings back an older state" {
  var journal = create("bills", state_at(4), layouts)
  journal.commit(state_at(2))
  damage(each(0, copy_size) + each(0..encode(state_at(2)).size))
  expect read_back().state == state_at(2)
}

test "damage to the batch, or to both copies, is reported" {
  var journal = create("bills", state_at(4), layouts)
  journal.commit(state_at(4, 2, journal.write_batch("ccdd")))
  damage(batch_start + 3)
  _ = take journal
  expect reopened().read_batch() fails Refusal(:damaged_journal("bills.widen"))
  damage(30)
  damage(copy_size + 30)
  expect reopened() fails Refusal(:damaged_journal("bills.widen"))
}

test "the journal is as private as the records" {
  file_details.chmod("bills", 0o600)
  _ = create("bills", state_at(4), layouts)
  expect file_details.metadata("bills.widen", follow: false)?.mode == 0o600
}

test "a write that stops halfway doesn't spoil the only good copy" {
  _ = create("bills", state_at(4), layouts)
  damage(each(0, copy_size) + encode(state_at(4)).size - 1)
  var journal = reopened()
  Fs.failing_changes = [each(0..4)]
  expect journal.commit(state_at(2)) fails io.Error { .. }
  expect read_back().state.progress.pending is 4 | 2
}

test "a damaged copy is rewritten before the good one is touched" {
  _ = create("bills", state_at(4), layouts)
  damaged = each(0, copy_size)
  damage(damaged)
  var journal = reopened()
  journal.commit(state_at(2))
  expect Disk.write_at.calls.last_items(2).map(call => call.args.at)
    == [damaged, copy_size - damaged]
}

test "a reader that finds neither copy whole looks again, in case they were being written" {
  _ = create("bills", state_at(4), layouts)
  Disk.read_at.answer_next(:ok(batch_start))  // This read leaves its buffer unfilled.
  expect read_back().state == state_at(4)
}

test "a journal or a draft that another run has is left alone" {
  draft = io.open_to_write("bills.widen-draft")
  draft.lock()
  remove_draft("bills")
  expect create("bills", state_at(4), layouts) fails Refusal(:in_use)
  expect Fs.files.has("bills.widen-draft")
  draft.unlock()
  remove_draft("bills")

  first = create("bills", state_at(4), layouts)
  expect open_to_write("bills") fails Refusal(:journal_in_use)
  expect create("bills", state_at(2), layouts) fails Refusal(:in_use)
  expect read_back().state == state_at(4) and not Fs.files.has("bills.widen-draft")

  io.remove("bills.widen")
  _ = create("bills", state_at(2), layouts)
  remove("bills", first)
  expect read_back().state == state_at(2)
}

test "the layouts can be read back beside a full batch, unless they're damaged" {
  _ = create("bills", state_at(4), layouts).write_batch("ccdd")
  expect read_back().read_conversion()?.to.source == "id  text 3"
  damage(batch_start + 4 + each(0..layouts.size))
  expect read_back().read_conversion() is none
}
