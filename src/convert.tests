import system { FakeDisk }
import ./layout

with Fs, Disk, FileInfo, FileControl = FakeDisk.new()

test "with no receipt, the journal stays just if the file would pass for any old record" {
  (from, to, bills, stays): (Str, Str, Str, Bool) = each(
    ("due amount 2", "due amount 3", "1234", true),               // It would pass the check.
    ("due amount 2", "due amount 3 sign=leading", "1234", true),  // A lookup would be wrong.
    ("due amount 2", "due amount 3", "12", false),                // Its size gives it away.
    ("due amount 2", "due amount 3", "", false),
    ("due amount 3", "due amount 3 sign=leading", "012", false),  // No record fits.
  )
  conversion = Conversion(layout.parse(from), layout.parse(to))
  Fs.write_file("bills", bills)
  count = run("bills", conversion, 100, removes_journal: false)
  disk.write_attribute(io.open_to_write("bills"), "user.widen.receipt", "")

  // A run tries for a receipt as it ends, and again before the removal.
  for _ in 0..2 { FileControl.set_attribute.answer_next(:failed(:unsupported)) }
  if stays {
    expect run("bills", conversion, 100, removes_journal: true) fails FailedRemoval {
      name: "bills.widen",
      ..,
    }
  } else {
    expect run("bills", conversion, 100, removes_journal: true) == count
  }

  expect Fs.files.has("bills.widen") == stays
}

test "a conversion that keeps its journal succeeds with no receipt" {
  conversion = Conversion(layout.parse("due amount 2"), layout.parse("due amount 3"))
  Fs.write_file("bills", "1234")
  FileControl.set_attribute.answer_next(:done)  // This one is the mark.
  FileControl.set_attribute.answer_next(:failed(each(:unsupported, :denied, :full, :too_large)))
  expect run("bills", conversion, 100, removes_journal: false) == 2
  expect io.read_text("bills") == "012034" and receipt.current(io.open("bills")) is none
  expect journal.open_to_read("bills")?.state.is_finished() == true
}
