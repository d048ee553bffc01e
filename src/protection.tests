import system { FakeDisk, FakeLog }

with Fs, Disk, FileInfo, FileControl = FakeDisk.new(), Log = FakeLog.new()

const stays_writable =
  "widen: the file's write permissions can't be taken away, so keep writers stopped"

test "a file system that keeps no mark is reported, and the file is still made read-only" {
  file = io.open_to_write("bills")
  protection = choose(file)
  for _ in 0..3 { FileInfo.get_attribute.answer_next(:failed(:unsupported)) }
  FileControl.set_attribute.answer_next(:failed(:unsupported))
  protect(file, protection)
  expect Log.lines == ["widen: the file can't be marked, so don't rename it until it's converted"]
  expect mode_of(file) == 0o444

  release(file, protection)
  expect mode_of(file) == 0o644 and FileControl.set_attribute.calls.size == 1
}

test "a file system that ignores permissions is reported, and the file is still marked" {
  Fs.fixed_mode = 0o777
  file = io.open_to_write("bills")
  protection = choose(file)
  protect(file, protection)
  expect Log.lines == [stays_writable]
  expect is_marked(file)

  release(file, protection)
  expect not is_marked(file)
}

test "a user who may not change the permissions is told, and has none to give back" {
  file = io.open_to_write("bills")
  FileControl.chmod_in.answer_next(:failed(:denied))
  protection = choose(file)
  protect(file, protection)
  expect Log.lines == [stays_writable] and is_marked(file)

  release(file, protection)
  expect not is_marked(file) and FileControl.chmod_in.calls.size == 1
}

test "a fault isn't taken for a file system that keeps no mark" {
  file = io.open_to_write("bills")
  FileControl.set_attribute.answer_next(:failed(each(:other, :full)))
  expect protect(file, choose(file)) fails io.Error { .. }
  FileInfo.get_attribute.answer_next(:failed(:other))
  expect is_marked(file) fails io.Error { .. }
}

test "any mode loses just its write permissions, and comes back whole" {
  file = io.open_to_write("bills")
  for mode in 0..=0o7777 {
    set_mode(file, mode)
    protection = choose(file)
    protect(file, protection)
    expect mode_of(file) == (mode & 0o7555) and is_marked(file)
    release(file, protection)
    expect mode_of(file) == mode and not is_marked(file)
  }
}
