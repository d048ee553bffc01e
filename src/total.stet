// Adds up amounts exactly. Each decimal column is added up by itself, and nothing is carried until
// the total is read, so an amount of any length takes time in proportion to its digits.
part proofs/total

import ./amount { Format, Places }

// The first column is for the last decimal place. None can overflow, since each byte of a file adds
// at most 9 to it.
pub type Total { pub readonly places: Places, columns: List<Int> }

spec fn column(columns: [Int], index: Int) -> Int {
  if 0 <= index < columns.size { columns[index] } else { 0 }
}

spec fn value_from(columns: [Int], index: Int) -> Int {
  decreases columns.size - index

  if index >= columns.size {
    0
  } else {
    column(columns, index) + 10 * value_from(columns, index + 1)
  }
}

// In the same units as `amount.value`.
pub spec fn Total.value(self) -> Int {
  opaque
  value_from(@columns, amount.least_power + @places)
}

pub fn Total.new(places: Places) -> Total {
  claim result.value() == 0

  proof no_columns(amount.least_power + places)
  Total { places, columns: [] }
}

// Returns false, and adds nothing, if the field holds no amount.
pub fn Total.add(edit self, format: Format, field: [u8]) -> Bool {
  require field.size == format.width, format.style.places <= @places
  claim result == (amount.value(format.style, field) is not none)
  claim @value() == (old self).value() + (amount.value(format.style, field) else 0)

  reading = format.read(field) else return false
  shift = @places - format.style.places
  prove every at: Int {
    shift <= at < shift + reading.length
      or amount.signed_digit(format.style, field, at - @places) == 0
  }

  @columns.grow_to(shift + reading.length, 0)
  for rank in 0..reading.length {
    // Each column so far has gained the amount's digit for that decimal place.
    invariant every at: Int {
      digit = amount.signed_digit(format.style, field, at - @places)
      column(@columns, at) == column(old @columns, at) + if at < shift + rank { digit } else { 0 }
    }

    digit = Int(field[format.column(rank)] - '0')
    @columns[shift + rank] += if reading.is_negative { -digit } else { digit }
  }

  proof adds_amount(
    old @columns,
    @columns,
    @places,
    format.style,
    field,
    amount.least_power + @places,
  )
  true
}

pub fn Total.add_one(edit self) {
  claim @value() == (old self).value() + amount.one_from(amount.least_power)

  @columns.grow_to(@places + 1, 0)
  @columns[@places] += 1
  proof adds_one(old @columns, @columns, @places, amount.least_power + @places)
}

// A total has zeros above its highest column.
fn column_at(columns: [Int], index: Int) -> Int { columns.get(index) else 0 }

pub fn Total.equals(self, other: Total) -> Bool {
  require @places == other.places
  claim result == (@value() == other.value())

  proof scaling_keeps_equality(@columns, other.columns, amount.least_power + @places)
  var carry = 0
  for index in 0..max(@columns.size, other.columns.size) {
    invariant (value_from(@columns, 0) == value_from(other.columns, 0))
      == (carry + value_from(@columns, index) == value_from(other.columns, index))

    difference = carry + column_at(@columns, index) - column_at(other.columns, index)
    if difference % 10 != 0 { return false }
    carry = difference / 10
  }

  carry == 0
}

// Returns the digits of the total times `sign`, lowest first, or none if that's below zero.
fn Total.digits(self, sign: Int) -> List<u8>? {
  var digits = List<u8>(), carry = 0
  while digits.size < @columns.size or carry > 0 {
    sum = carry + sign * column_at(@columns, digits.size)
    digits.push('0' + u8(sum.floor_mod(10)))
    carry = sum.floor_div(10)
  }

  if carry < 0 { none } else { digits }
}

// Shows this many decimal places, and any more that it takes to be exact.
pub fn Total.to_text(self, places: Places) -> Text {
  (minus, lowest_first) = match @digits(1) {
    some(digits) => ("", digits)
    none => ("-", @digits(-1) else panic("the total is below zero"))
  }

  number = lowest_first.reversed().utf8_lossy().pad_start(@places + 1, '0')
  point = number.size - @places
  start = min(number.skip(0, "0"), point - 1)
  var end = number.size
  while end > point + places and number[end - 1] == '0' { end -= 1 }

  whole = "{minus}{number[start..point]}"
  if end == point { whole } else { "{whole}.{number[point..end]}" }
}
