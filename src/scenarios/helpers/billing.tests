// The files, layouts and commands that several scenarios use.
import server/scenarios { CommandResult, read_file, run_command, write_file }
import /src/main { with_machine }
import ./machine { start_afresh, write_layouts }

pub const old_layout = "name text 3\ndue amount 5 places=2 sign=floating\nending=lf\n"
pub const new_layout = "name text 4\ndue amount 8 places=3 point=dot sign=trailing\nending=lf\n"

// The old records have 9 bytes, and the new ones 13.
pub const old_bills =
  "Ann00125\nBo -0999\nCy      \nDee-0000\nEd    42\nFay99999\nGus00000\nHal  -70\n"

pub const new_bills = "Ann 001.250+\nBo  009.990-\nCy          \nDee 000.000-\n"
  + "Ed  000.420+\nFay 999.990+\nGus 000.000+\nHal 000.700-\n"

// With two records to a batch, the last batch misses itself, and the other three are journaled.
pub const convert_bills = "convert bills old new --batch-bytes 26"

pub const convert_and_remove = convert_bills + " --remove-journal"

// The records grow by 32 bytes. The journal has its state, a batch of 18 bytes and the layouts.
pub const needed_bytes = 32 + 8192 + 18 + old_layout.size + new_layout.size

// Runs a test's commands on a machine that has the two layouts, and these records in `bills`.
pub fn with_bills(bills: Str, scene: fn()) {
  with_machine([("old", old_layout), ("new", new_layout)], () => {
    start_afresh(bills)
    scene()
  })
}

pub fn look_up(number: Int) -> CommandResult { run_command("lookup bills old new {number}") }

pub fn new_bill(number: Int) -> CommandResult {
  CommandResult { stdout: new_bills[(number - 1) * 13..number * 13] }
}

pub fn lines_of(text: Str) -> List<Text> { text.lines().map(line => "{line}\n") }

pub fn is_half_converted() -> Bool {
  read_file("bills") != old_bills and read_file("bills") != new_bills
}

// Puts a byte in the first column of these unmoved records' amounts.
pub fn set_first_digits(indexes: [Int], byte: u8) {
  var contents = scenarios.read_file_bytes("bills") else []
  for index in indexes { contents[index * 9 + 3] = byte }
  write_file("bills", contents)
}

pub const thousandths = "Ann   +012500\r\nBo    -000000\r\nCy           \r\n"

// The amounts lose a decimal place, and every other option changes too.
pub fn with_thousandths(bills: Str, scene: fn()) {
  with_bills(bills, () => {
    write_layouts(
      "name text 6\ndue amount 7 places=3 sign=leading\nending=crlf\n",
      "name text 4\ndue amount 11 places=2 point=comma sign=floating pad=spaces\nending=lf\n",
    )
    scene()
  })
}

pub const old_kinds = """
  [header HDR]
  period  text   6
  [bill B]
  account text   5
  due     amount 6 places=2 sign=floating
  [reading R]
  meter   text   4
  kwh     amount 7
  [trailer TRL]
  bills   amount 3 counts=bill
  owed    amount 8 places=2 sign=floating sums=bill.due
  ending=lf
  """

pub const new_kinds = """
  [header HDR]
  period  text   8
  [bill B]
  account text   5
  due     amount 10 places=3 point=dot sign=trailing
  [reading R]
  meter   text   6
  kwh     amount 9
  [trailer TRL]
  bills   amount 5 counts=bill
  owed    amount 12 places=3 point=dot sign=trailing sums=bill.due
  ending=lf
  """

pub const old_mixed = "HDR202701\nBAnn  012550\nRM0010004200\nBBo   -00999\nTRL00200011551\n"

pub const new_mixed =
  "HDR202701  \nBAnn  00125.500+\nRM001  000004200\nBBo   00009.990-\n" + "TRL000020000115.510+\n"

pub fn with_kinds(bills: Str, scene: fn()) {
  with_bills(bills, () => {
    write_layouts(old_kinds, new_kinds)
    scene()
  })
}

// The old and new length of the header, a body record and the trailer. Each is in turn the only one
// that grows, and the header and the trailer are both shorter and longer than a batch.
pub const odd_lengths = [
  [(2, 3), (4, 13), (1, 2)],
  [(5000, 5001), (13, 13), (2, 2)],
  [(2, 2), (13, 13), (5000, 5001)],
  [(40, 40), (1, 13), (60, 60)],
  [(1, 200), (9, 13), (0, 0)],
  [(0, 0), (9, 13), (40, 200)],
]

// The records are plain text with no tag, so that any bytes would pass for one. The scene is given
// the new records.
pub fn with_lengths(lengths: [(Int, Int)], body_count: Int, scene: fn([Text])) {
  var from = "", to = "", bills = "", new_records = List<Text>()
  for index, name in ["header", "bill", "trailer"] {
    (old_size, new_size) = lengths[index]
    if old_size == 0 { continue }
    from.add("[{name}]\nwords text {old_size}\n")
    to.add("[{name}]\nwords text {new_size}\n")
    for _ in 0..if name == "bill" { body_count } else { 1 } {
      words = "{new_records.size}abcdef".repeat(old_size)
      bills.add(words[..old_size])
      new_records.push(words[..old_size].pad_end(new_size))
    }
  }

  with_bills(bills, () => {
    write_layouts(from, to)
    scene(new_records)
  })
}

// Any bytes pass for these records, so a converted file would pass the check again.
pub fn with_letters(scene: fn()) {
  with_bills("abcd", () => {
    write_layouts("letter text 1", "letter text 2")
    scene()
  })
}

pub const letters_converted = CommandResult { stdout: "4 records converted\n" }

// The width of the id, and the amount's decimal places, in each of these layouts.
pub table Named | id_width: Int | places: Int {
  two           | 3             | 2
  three         | 3             | 3
  four          | 3             | 4
  wide          | 4             | 3
}

// Most of these conversions keep the file's size, and a second one would multiply each amount.
pub fn with_places(bills: Str, scene: fn()) {
  with_bills(bills, () => {
    for named in Named.all {
      text = "id text {named.id_width}\ndue amount 6 places={named.places}\nending=lf\n"
      write_file(named.name, text)
    }

    scene()
  })
}
