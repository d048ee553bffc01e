import system { FakeDisk }
import ./overlap { gaining_a_place, old_bills, stopped }

with Fs, Disk, FileInfo, FileControl = FakeDisk.new()

test "a large batch is only taken on trust in the conversion's own file" {
  bills = old_bills.repeat(140)
  log = stopped(bills, gaining_a_place())
  Fs.write_file("copy", bills)
  expect can_trust_batch(log.state, io.open("bills"))
  expect not can_trust_batch(log.state, io.open("copy"))
}
