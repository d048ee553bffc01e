import system { FakeDisk }
import ./identity
import ./layout
import ./moves { Progress }
import ./prepare

with Fs, Disk, FileInfo, FileControl = FakeDisk.new()

pub const old_bills = "Ann001250\n".repeat(200)
const new_bills = "Ann012500\n".repeat(200)

pub fn gaining_a_place(id_width: Int = 3) -> Conversion {
  text = "id text {id_width}\ndue amount 6 places=2\nending=lf"
  Conversion(layout.parse(text), layout.parse(text.replace("=2", "=3")))
}

// Returns the journal of a conversion that's about to write its only batch.
pub fn stopped(bills: Str, conversion: Conversion) -> Journal {
  Fs.write_file("bills", bills)
  var file = io.open_to_write("bills")
  var log = prepare.begin("bills", edit file, conversion, bills.size)
  count = log.state.plan.shape.count()
  log.commit(State {
    ..log.state,
    stage: :moving,
    progress: Progress { pending: count, journaled: count },
    batch_checksum: log.write_batch(bills),
    file_id: identity.of(file),
  })

  log
}

// The conversion's own file is named bills.
fn accepts(log: Journal, name: Str, contents: Str) -> Bool {
  Fs.write_file(name, contents)
  conversion = log.read_conversion() else panic("the journal has its layouts")
  compare_batch(log, io.open("./{name}"), conversion) catch Refusal(:other_file) { return false }
  true
}

test "a write may have stopped at any byte, or have lost any of its sectors" {
  log = stopped(old_bills, gaining_a_place())
  name = each("bills", "copy")
  for stop in 0..=2000 {
    expect accepts(log, name, new_bills[..stop] + old_bills[stop..])
  }

  for kept in 0..16 {
    sectors = List.filled_by(4, index => {
      bills = if ((kept >> index) & 1) == 1 { new_bills } else { old_bills }
      copy bills[index * 512..].first_bytes(512)
    })

    expect accepts(log, name, sectors.join(""))
  }
}

test "a correction is noticed even if each of its bytes is an old one or a new one" {
  log = stopped(old_bills, gaining_a_place())
  corrected = each("Ann012500\n", "Ann001200\n", "Ann011250\n")
  expect not accepts(log, "other", old_bills[..1990] + corrected)
}

test "the conversion's own file may have garbage or a torn sector, but not other records" {
  log = stopped(old_bills, gaining_a_place())
  garbled = old_bills[..512] + each("\0", "x", "7").repeat(512) + new_bills[1024..]
  expect accepts(log, "bills", garbled) and not accepts(log, "other", garbled)
  expect accepts(log, "bills", old_bills[..24] + new_bills[24..])
  expect not accepts(log, "bills", old_bills[..1990] + "Bo 000999\n")
}

test "garbage that would pass for text doesn't stop a resume" {
  bills = "{"n".repeat(2000)}001250\n"
  log = stopped(bills, gaining_a_place(id_width: 2000))
  expect accepts(log, "bills", bills[..512] + "x".repeat(512) + bills[1024..])
}

test "a reader that finds a piece in the middle of a write looks again" {
  Fs.write_file("bills", "ab")
  Disk.read_at.answer_next(:ok(2))  // This read leaves its buffer unfilled.
  expect find_stray(io.open("bills"), 0, "ab", "cd", is_own: false) is none
}

test "a damaged batch isn't taken for another file" {
  log = stopped(old_bills, gaining_a_place())
  Fs.files["bills.widen"][8192] ^= 1
  expect accepts(log, "bills", old_bills)
}
