// Rewrites an amount from one fixed-width format to another. It moves digits and does no
// arithmetic, so an amount can have any length and is never rounded.
part proofs/amount

pub const max_width = 1 << 30

// No layout has a smaller decimal place, so claims count values in units of 10 to this power.
pub const least_power = -max_width

pub type Width = Int where 1 <= it <= max_width
pub type Places = Int where 0 <= it <= max_width

// A leading or trailing sign has a column of its own. A floating one takes the place of the digit
// before the first, and is only written for a negative amount.
pub table Sign | columns_before: u8 | columns_after: u8 {
  unsigned     | 0                  | 0
  leading      | 1                  | 0
  trailing     | 0                  | 1
  floating     | 0                  | 0
}

pub type Point = implied | dot | comma
pub type Padding = zeros | spaces

pub data Style {
  places: Places = 0,
  point: Point = :implied,
  sign: Sign = :unsigned,
  padding: Padding = :zeros,
}

pub data Format { width: Width, style: Style } where style.fits_in(width)

pub table Misfit | message: Str {
  not_an_amount  | "isn't an amount in the old layout"
  too_large      | "has too many digits for the new layout"
  too_precise    | "would lose a decimal digit in the new layout"
  negative       | "is negative, and the new layout has no sign"
}

fn Style.has_point(self) -> Bool { @point is not :implied }

fn Style.point_mark(self) -> u8 {
  if @point is :comma { ',' } else { '.' }
}

fn Style.digit_count(self, width: Width) -> Int {
  width - @sign.columns_before - @sign.columns_after - Int(@has_point())
}

// Returns true if a field of this width has room for a digit, and for all of the decimal places.
pub fn Style.fits_in(self, width: Width) -> Bool { @digit_count(width) >= max(@places, 1) }

fn Format.digit_count(self) -> Int { @style.digit_count(@width) }
fn Format.point_column(self) -> Int { @width - @style.sign.columns_after - @style.places - 1 }

// Returns the column of a digit. Ranks count from 0 at the rightmost digit.
pub fn Format.column(self, rank: Size) -> Int {
  is_before_point = @style.has_point() and rank >= @style.places
  @width - @style.sign.columns_after - 1 - rank - Int(is_before_point)
}

// The columns between a leading sign and a trailing one.
spec fn number_start(style: Style) -> Int {
  if style.sign is :leading { 1 } else { 0 }
}

spec fn number_end(style: Style, width: Int) -> Int {
  if style.sign is :trailing { width - 1 } else { width }
}

// True if the field has a digit, and has its point and its sign where the style puts them. Nothing
// but spaces comes before a space or a floating sign.
spec fn is_amount(style: Style, field: [u8]) -> Bool {
  (start, end) = (number_start(style), number_end(style, field.size))
  (any byte in field { byte is '0'..='9' }) and every column, byte in field {
    if column < start or column >= end {
      byte is '+' | '-' | ' '
    } else if style.point is not :implied and column == end - style.places - 1 {
      byte == if style.point is :dot { '.' } else { ',' }
    } else if byte is not '0'..='9' {
      (byte == ' ' or (style.sign is :floating and byte is '+' | '-'))
        and every earlier in start..column { field[earlier] == ' ' }
    }
  }
}

// What a field holds, apart from its digits. `length` leaves out leading zeros.
pub data Reading { is_negative: Bool, length: Size }

// The rank of the digit that belongs in a column, or none for the point or a sign of its own.
spec fn Format.rank(self, column: Int) -> Int? {
  from_right = @width - @style.sign.columns_after - 1 - column
  if from_right < 0 or column < @style.sign.columns_before { return none }
  if not @style.has_point() or from_right < @style.places { return from_right }
  if from_right == @style.places { none } else { from_right - 1 }
}

// True if the field has digits up to the reading's length, and no others but zeros.
spec fn Format.is_read_as(self, field: [u8], reading: Reading) -> Bool {
  field.size == @width
    and reading.length <= @digit_count()
    and reading.is_negative == field.has('-')
    and every column in 0..field.size {
      if @rank(column) is some(rank) and rank < reading.length {
        field[column].is_digit()
      } else {
        field[column] is not '1'..='9'
      }
    }
}

// Either padding is accepted, whichever the format writes, since the value is the same.
pub inline fn Format.read(self, field: [u8]) -> Reading? {
  require field.size == @width
  claim if result is some(reading) { @is_read_as(field, reading) }
  claim (result is not none) == is_amount(@style, field)
  claim if result is some(reading) and reading.length > 0 {
    field[@column(reading.length - 1)] is '1'..='9'
  }

  var written: Size = 0, length: Size = 0
  while written < @digit_count() and field[@column(written)].is_digit() {
    invariant length <= written <= @digit_count()
    invariant every column in 0..field.size {
      if @rank(column) is some(rank) and rank < written {
        field[column].is_digit() and (rank < length or field[column] == '0')
      }
    }

    if field[@column(written)] != '0' { length = written + 1 }
    written += 1
  }

  if written == 0 { return none }
  if @style.has_point() {
    if written < @style.places or field[@point_column()] != @style.point_mark() { return none }
  }

  var padding_end = @column(written) + 1
  mark: u8 = match @style.sign {
    :leading => field[0]
    :trailing => field[@width - 1]
    :floating if padding_end > 0 => {
      padding_end -= 1
      field[padding_end]
    }
    :floating | :unsigned => ' '
  }

  if mark is not ' ' | '+' | '-' { return none }
  if not is_blank(field[Int(@style.sign.columns_before)..padding_end]) { return none }
  Reading { is_negative: mark == '-', length }
}

pub fn is_blank(field: [u8]) -> Bool { field.all(byte => byte == ' ') }

// Returns how many digits to write for an amount that needs `length` of them, padding included.
fn Format.digits_to_write(self, length: Int, is_negative: Bool) -> Int fails Misfit {
  if is_negative and @style.sign is :unsigned { fail Misfit.negative }
  room = @digit_count() - Int(is_negative and @style.sign is :floating)
  fraction = if @style.has_point() { @style.places } else { 0 }
  if room < max(length, max(fraction, 1)) { fail Misfit.too_large }

  match @style.padding {
    :zeros => room
    :spaces => min(max(length, fraction + 1), room)
  }
}

// Writes the point and the sign around `written` digits.
fn Format.write_marks(self, edit field: [u8], written: Size, is_negative: Bool) {
  if @style.has_point() { field[@point_column()] = @style.point_mark() }
  mark: u8 = if is_negative { '-' } else { '+' }
  match @style.sign {
    :leading => field[0] = mark
    :trailing => field[@width - 1] = mark
    :floating => if is_negative { field[@column(written)] = mark }
    :unsigned => {}
  }
}

// The digit that a reader of the field counts 10 to this power times. Padding counts as 0, and so
// does any position outside the field.
spec fn digit_at(style: Style, field: [u8], power: Int) -> Int {
  fraction_end = if style.sign is :trailing { field.size - 1 } else { field.size }
  point_width = if style.point is not :implied and power >= 0 { 1 } else { 0 }
  column = fraction_end - style.places - point_width - 1 - power
  if 0 <= column < field.size and field[column] is '0'..='9' { field[column] - '0' } else { 0 }
}

pub spec fn signed_digit(style: Style, field: [u8], power: Int) -> Int {
  opaque
  if field.has('-') { -digit_at(style, field, power) } else { digit_at(style, field, power) }
}

// The number that an amount's digits make, from this power of 10 upward.
pub spec fn value_from(style: Style, field: [u8], power: Int) -> Int {
  decreases field.size - power

  if power >= field.size { return 0 }
  signed_digit(style, field, power) + 10 * value_from(style, field, power + 1)
}

// The same for the number 1.
pub spec fn one_from(power: Int) -> Int {
  decreases 1 - power

  if power > 0 { 0 } else { Int(power == 0) + 10 * one_from(power + 1) }
}

// An amount's exact value, or none if the field is blank or malformed.
pub spec fn value(style: Style, field: [u8]) -> Int? {
  opaque
  if is_amount(style, field) { value_from(style, field, least_power) } else { none }
}

// True if a field of this format has a column for each digit of the amount that isn't a zero, and
// for its sign. It also needs one for each place after a written point, and for at least one digit.
spec fn has_room(to: Format, from: Style, source: [u8]) -> Bool {
  style = to.style
  point_width = if style.point is :implied { 0 } else { 1 }
  minus_width = if style.sign is :floating and source.has('-') { 1 } else { 0 }
  room = number_end(style, to.width) - number_start(style) - point_width - minus_width
  (style.sign is not :unsigned or not source.has('-'))
    and room >= 1
    and (style.point is :implied or room >= style.places)
    and every power: Int {
      if digit_at(from, source, power) != 0 { -style.places <= power < room - style.places }
    }
}

// True if an amount has just the padding and the sign that the style asks for.
spec fn is_styled(style: Style, field: [u8]) -> Bool {
  (start, end) = (number_start(style), number_end(style, field.size))
  has_own_sign = style.sign is :leading | :trailing

  // Zeros before this column are padding. It's the last one before the point, or the last of all.
  units = if style.point is :implied { end - 1 } else { end - style.places - 2 }
  every column, byte in field {
    match byte {
      '+' => has_own_sign
      '-' => has_own_sign or column == start or column < units
      ' ' => style.padding is :spaces and start <= column < units
      '0' => style.padding is :zeros
        or column >= units
        or (column > start and field[column - 1] is '0'..='9')
      else => true
    }
  }
}

spec fn is_spaces(field: [u8]) -> Bool {
  every byte in field { byte == ' ' }
}

// An amount is only refused if it's malformed, or the new field has no room for it.
pub spec fn fits(from: Format, source: [u8], to: Format) -> Bool {
  opaque
  is_spaces(source) or (is_amount(from.style, source) and has_room(to, from.style, source))
}

// True if `target` has the exact value and the sign of `source`, with its point, sign and padding
// where the new style says. A missing amount never becomes a zero.
pub spec fn is_converted(from: Style, source: [u8], to: Style, target: [u8]) -> Bool {
  opaque
  (every power: Int { digit_at(to, target, power) == digit_at(from, source, power) })
    and target.has('-') == source.has('-')
    and if is_spaces(source) {
      is_spaces(target)
    } else {
      is_amount(to, target) and is_styled(to, target)
    }
}

// Fills `target` with the amount that's in `source`. A blank field stays blank.
pub fn convert(from: Format, source: [u8], to: Format, edit target: [u8]) fails Misfit {
  require source.size == from.width, target.size == to.width
  claim succeeds == fits(from, source, to)
  claim if succeeds { is_converted(from.style, source, to.style, target) }

  target.fill(' ')
  reading = from.read(source) else {
    if is_blank(source) { return }
    fail Misfit.not_an_amount
  }

  shift = to.style.places - from.style.places
  for rank in 0..min(-shift, reading.length) {
    invariant every column in 0..source.size {
      if from.rank(column) is some(dropped) and dropped < rank { source[column] == '0' }
    }

    prove digit_at(from.style, source, rank - from.style.places) == source[from.column(rank)] - '0'
    if source[from.column(rank)] != '0' { fail Misfit.too_precise }
  }

  length = if reading.length == 0 { 0 } else { reading.length + shift }
  prove reading.length == 0
    or digit_at(from.style, source, reading.length - 1 - from.style.places) != 0
  written = to.digits_to_write(length, reading.is_negative)
  for rank in 0..written {
    invariant every column in 0..target.size {
      target[column]
        == if to.rank(column) is some(done) and done < rank {
          if 0 <= done - shift < reading.length { source[from.column(done - shift)] } else { '0' }
        } else {
          ' '
        }
    }

    is_from_source = 0 <= rank - shift < reading.length
    target[to.column(rank)] = if is_from_source { source[from.column(rank - shift)] } else { '0' }
  }

  to.write_marks(edit target, written, reading.is_negative)
  proof written_is_amount(to, target, written, reading.is_negative)
  proof written_is_styled(to, target, written, reading.is_negative)
}

pub proof fn keeps_value(from: Format, source: [u8], to: Format, target: [u8]) {
  require fits(from, source, to), is_converted(from.style, source, to.style, target)
  claim value(to.style, target) == value(from.style, source)

  same_digits(from.style, source, to.style, target, least_power)
}
