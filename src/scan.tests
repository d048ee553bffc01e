import system { FakeDisk }
import ./layout

with Fs, Disk, FileInfo, FileControl = FakeDisk.new()

// Returns the numbers of the records that the check refuses.
fn refused_numbers(records: [Text], chunk_bytes: Width) -> List<Int> {
  Fs.write_file("bills", records.join(""))
  conversion = Conversion(layout.parse("due amount 2"), layout.parse("due amount 3"))
  geometry = measure(2 * records.size, conversion)
  _ = check_records(io.open("bills"), geometry, conversion, chunk_bytes) catch Refusal(refusal) {
    :misfits(count, listed) = refusal else fail refusal
    expect count == listed.size
    return listed.map(bad => bad.number)
  }

  []
}

test "a misfit is found wherever it is in a chunk, and is counted once" {
  for chunk_bytes in 1..=9 {
    for count in 0..=9 {
      expect refused_numbers(List.filled(count, "12"), chunk_bytes).is_empty()
      expect refused_numbers(List.filled(count, "1x"), chunk_bytes)
        == List.filled_by(count, index => index + 1)
      for bad in 0..count {
        records: List<Text> = List.filled_by(count, index => if index == bad { "1x" } else { "12" })
        expect refused_numbers(records, chunk_bytes) == [bad + 1]
      }
    }
  }
}

test "each record is added once, wherever it is in a chunk" {
  both = layout.parse("""
    [header]
    all amount 3 counts=header,bill,trailer
    [bill]
    due amount 2
    [trailer]
    owed amount 5 sums=bill.due
    """)
  conversion = Conversion(both, both)
  count = each(0..=9)
  bills = "000" + List.filled_by(count, index => (index + 1).zero_pad(2)).join("") + "00000"
  Fs.write_file("bills", bills)
  totals = check_records(io.open("bills"), measure(bills.size, conversion), conversion, each(1..=9))
  expect totals.map(total => total.to_text(0)) == ["{count + 2}", "{count * (count + 1) / 2}"]
}
