import big
import ./amount { Style }

// Each amount has a floating sign, and the decimal places that it shows.
fn total_of(places: Places, amounts: [Text]) -> Total {
  var total = Total(places)
  for field in amounts {
    style = match field.cut('.').1 {
      some(fraction) => Style { places: fraction.size, point: :dot, sign: :floating }
      none => Style { sign: :floating }
    }

    _ = total.add(Format { width: field.size, style }, field)
  }

  total
}

test "a total has a whole digit, no padding, and a minus only if it's below zero" {
  expect total_of(0, []).to_text(0) == "0"
  expect total_of(3, ["-0.00", "    "]).to_text(2) == "0.00"
  expect total_of(4, ["  -.005"]).to_text(4) == "-0.0050"
  expect total_of(2, ["0125.50", "-009.99"]).to_text(2) == "115.51"
  expect total_of(2, ["-999.99", "-0.01"]).to_text(0) == "-1000"
  expect total_of(4, ["1.25", "0.0010"]).to_text(2) == "1.251"
}

test "a count is in whole units, whatever the decimal places" {
  var total = Total(2)
  for _ in 0..1200 { total.add_one() }
  expect total.to_text(2) == "1200.00" and total.equals(total_of(2, ["1200"]))
}

test "a carry or a borrow runs through any number of digits" {
  (nines, zeros) = ("9".repeat(10_000), "0".repeat(10_000))
  expect total_of(0, [nines, "1"]).to_text(0) == "1{zeros}"
  expect total_of(10_001, ["-1", ".{zeros}1"]).to_text(0) == "-0.{nines}9"
  expect not total_of(0, [nines, "1"]).equals(total_of(0, [zeros]))
}

fn with_point(units: big.Integer, places: Int) -> Text {
  digits = units.abs().decimal().pad_start(places + 1, '0')
  point = digits.size - places
  "{if units.negative { "-" } else { "" }}{digits[..point]}.{digits[point..]}"
}

test "agrees with big integers" (amounts: List<(Int, u8)>, error: i8) {
  var expected = big.Integer.from_int(0), fields = List<Text>()
  for (units, choice) in amounts {
    places = Int(choice % 4)
    fields.push(with_point(big.Integer.from_int(units), places))
    expected = expected.add(big.Integer.from_int(units).mul_int(Int(10).pow(3 - places)))
  }

  total = total_of(3, fields)
  expect total.to_text(3) == with_point(expected, 3)
  for offset in [0, Int(error)] {
    expect total.equals(total_of(3, [with_point(expected.add_int(offset), 3)])) == (offset == 0)
  }
}
