// Lemmas that show that what `convert` writes is in the new format, and what an amount is worth.
part of amount

// The byte that belongs in a column that has none of the `written` digits.
spec fn Format.mark_at(self, column: Int, written: Int, is_negative: Bool) -> u8 {
  if @rank(column) is some(rank) {
    if rank == written and is_negative and @style.sign is :floating { '-' } else { ' ' }
  } else if number_start(@style) <= column < number_end(@style, @width) {
    if @style.point is :dot { '.' } else { ',' }
  } else if is_negative {
    '-'
  } else {
    '+'
  }
}

// True if the field has this many digits, with the point, the sign and spaces around them.
spec fn Format.is_written_as(self, field: [u8], written: Int, is_negative: Bool) -> Bool {
  field.size == @width
    and 1 <= written <= @digit_count()
    and (written >= @style.places or not @style.has_point())
    and every column in 0..field.size {
      if @rank(column) is some(rank) and rank < written {
        field[column] is '0'..='9'
      } else {
        field[column] == @mark_at(column, written, is_negative)
      }
    }
}

proof fn written_is_amount(format: Format, field: [u8], written: Int, is_negative: Bool) {
  require format.is_written_as(field, written, is_negative)
  claim is_amount(format.style, field)

  prove field[format.column(0)] is '0'..='9'
}

proof fn written_is_styled(format: Format, field: [u8], written: Size, is_negative: Bool) {
  room = format.digit_count() - Int(is_negative and format.style.sign is :floating)
  fraction = if format.style.has_point() { format.style.places } else { 0 }

  require format.is_written_as(field, written, is_negative), written <= room
  require match format.style.padding {
    :zeros => written == room
    :spaces => written == min(fraction + 1, room)
      or (written > fraction and field[format.column(written - 1)] != '0')
  }

  claim is_styled(format.style, field)
}

proof fn same_digits(from: Style, source: [u8], to: Style, target: [u8], power: Int) {
  require every at: Int {
    signed_digit(to, target, at) == signed_digit(from, source, at)
  }

  claim value_from(to, target, power) == value_from(from, source, power)
  decreases max(source.size, target.size) - power

  if power < max(source.size, target.size) { same_digits(from, source, to, target, power + 1) }
}
