import system { FakeDisk }

with Fs, Disk, FileInfo, FileControl = FakeDisk.new()

// The fake counts an allocated block as written, which a real file system doesn't. A hole does
// behave like one that was never written, so here a hole stands in for the allocation.
test "a batch that's written again after a failed sync outlasts a power cut" {
  new_size = each(20_000, 2 * zeros_per_write + 20_000)
  Fs.write_file("bills", "old")
  file = io.open_to_write("bills")
  file.resize(new_size)
  Disk.reserve.answer_next(:done)
  reserve(file, 3, new_size)

  batch = List.filled(new_size - 3, u8('x'))
  file.write_at(3, batch)
  Disk.failing_syncs = 1
  expect file.sync() fails io.Error { .. }

  resumed = io.open_to_write("bills")
  resumed.write_at(3, batch)
  resumed.sync()
  Disk.restart(0)
  contents = io.read("bills")
  expect contents.starts_with("old") and contents.count(byte => byte == 'x') == batch.size
}

test "one added byte is noticed anywhere in the reserved space" {
  size = 3 * zeros_per_write
  var contents = concat(["old", List.filled(size - 3, u8(0))])
  Fs.write_file("bills", contents)
  refuse_if_added_to(io.open("bills"), 3)

  contents[each(3, 4, zeros_per_write + 3, size - 1)] = 1
  Fs.write_file("bills", contents)
  expect refuse_if_added_to(io.open("bills"), 3) fails Refusal(:added_to(3))
}
