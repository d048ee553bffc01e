import file_details
import system { FakeDisk, FakeLog, FileTime }
import ./layout

with Fs, Disk, FileInfo, FileControl = FakeDisk.new()

fn widening(from: Int, to: Int) -> Conversion {
  Conversion(layout.parse("due amount {from}"), layout.parse("due amount {to}"))
}

fn converted_file() -> io.File {
  file = io.open_to_write("bills")
  file.write_at(0, "01".repeat(3000))
  file
}

test "a receipt outlasts a power cut, and says which layout the file is in" {
  file = converted_file()
  expect find_or_refuse(file, widening(1, 2)) is none
  expect leave(file, file.stat(), Receipt(widening(1, 2))) and not protection.is_marked(file)

  Disk.restart(each(0..10))
  expect find_or_refuse(io.open("bills"), widening(1, 2))?.count == 3000
  expect find_or_refuse(io.open("bills"), widening(2, 2)) is none
  expect find_or_refuse(io.open("bills"), widening(1, 3)) fails Refusal(:already_converted)
}

// Converted files rely on this text staying the same from one release to the next.
test "a receipt's text has its five numbers in order" {
  file = converted_file()
  expect leave(file, file.stat(), Receipt { layouts: 7, new_layout: 8 })
  expect disk.read_attribute(file, "user.widen.receipt")
    == "7 6000 {file.stat().modified} {xxh.xxh64("01".repeat(2048))} 8".bytes
}

test "an earlier version's receipt holds for just its own layouts" {
  file = converted_file()
  (layouts, sample) = (fingerprint.layouts_checksum(widening(1, 2)), xxh.xxh64("01".repeat(2048)))
  text = "{layouts} 6000 {file.stat().modified} {sample}"
  disk.write_attribute(file, "user.widen.receipt", text)
  expect find_or_refuse(file, widening(1, 2))?.count == 3000
  expect find_or_refuse(file, widening(2, 3)) is none
    and find_or_refuse(file, widening(1, 3)) is none
}

test "a change to just the time, the size or the first 4 KiB ends a receipt" {
  file = converted_file()
  converted = file.stat()
  expect leave(file, converted, Receipt(widening(1, 2)))

  later = FileTime.from_seconds(converted.modified.seconds + 1)
  file_details.set_metadata(file, modified: later)
  expect find_or_refuse(file, widening(1, 2)) is none
  file_details.set_metadata(file, modified: converted.modified)
  expect find_or_refuse(file, widening(1, 2)) is not none

  file.write_at(each(0, 4094, 6000), "99")
  file_details.set_metadata(file, modified: converted.modified)
  expect find_or_refuse(file, widening(1, 2)) is none
}

test "a file that can't have a receipt is told from a fault" {
  file = converted_file()
  FileControl.set_attribute.answer_next(
    each(:failed(each(:unsupported, :denied, :full, :too_large)), :done)
  )
  expect not leave(file, file.stat(), Receipt(widening(1, 2)))

  FileControl.set_attribute.answer_next(:failed(:other))
  expect leave(file, file.stat(), Receipt(widening(1, 2))) fails io.Error { .. }
  FileInfo.get_attribute.answer_next(:failed(:other))
  expect find_or_refuse(file, widening(1, 2)) fails io.Error { .. }
}

test "a file that keeps a mark but no receipt is reported" with Log = FakeLog.new() {
  file = converted_file()
  given = protection.choose(file)
  protection.protect(file, given)
  FileControl.set_attribute.answer_next(:failed(:full))
  leave_protected(file, 6000, Receipt(widening(1, 2)), given)
  expect Log.lines == ["widen: the file can't keep a receipt, so it could be taken for an old one"]
}
