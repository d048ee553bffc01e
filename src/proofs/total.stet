// Lemmas that go from single columns to the value of them all.
part of total

proof fn adds_amount(
  before: [Int],
  after: [Int],
  places: Places,
  style: amount.Style,
  field: [u8],
  index: Int,
) {
  require every at: Int {
    column(after, at) == column(before, at) + amount.signed_digit(style, field, at - places)
  }

  claim value_from(after, index)
    == value_from(before, index) + amount.value_from(style, field, index - places)
  decreases max(max(before.size, after.size), field.size + places) - index

  if index < max(max(before.size, after.size), field.size + places) {
    adds_amount(before, after, places, style, field, index + 1)
  }
}

proof fn adds_one(before: [Int], after: [Int], places: Places, index: Int) {
  require every at: Int { column(after, at) == column(before, at) + Int(at == places) }
  claim value_from(after, index) == value_from(before, index) + amount.one_from(index - places)
  decreases max(max(before.size, after.size), places + 1) - index

  prove column(after, index) == column(before, index) + Int(index == places)

  if index < max(max(before.size, after.size), places + 1) {
    adds_one(before, after, places, index + 1)
  }
}

proof fn scaling_keeps_equality(first: [Int], second: [Int], index: Int) {
  require index <= 0
  claim (value_from(first, index) == value_from(second, index))
    == (value_from(first, 0) == value_from(second, 0))
  decreases -index

  if index < 0 { scaling_keeps_equality(first, second, index + 1) }
}

proof fn no_columns(index: Int) {
  claim value_from([], index) == 0
  decreases -index

  if index < 0 { no_columns(index + 1) }
}
