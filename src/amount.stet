// Rewrites an amount from one fixed-width format to another. It moves digits and does no
// arithmetic, so an amount can have any length and is never rounded.

pub const max_width = 1 << 30

pub type Width = Int where 1 <= it <= max_width
pub type Places = Int where 0 <= it <= max_width

// A leading or trailing sign has a column of its own. A floating one takes the place of the digit
// before the first, and is only written for a negative amount.
pub table Sign | columns_before: u8 | columns_after: u8 {
  unsigned     | 0                  | 0
  leading      | 1                  | 0
  trailing     | 0                  | 1
  floating     | 0                  | 0
}

pub type Point = implied | dot | comma
pub type Padding = zeros | spaces

pub data Style {
  places: Places = 0,
  point: Point = :implied,
  sign: Sign = :unsigned,
  padding: Padding = :zeros,
}

pub data Format { width: Width, style: Style } where style.fits_in(width)

pub table Misfit | message: Str {
  not_an_amount  | "isn't an amount in the old layout"
  too_large      | "has too many digits for the new layout"
  too_precise    | "would lose a decimal digit in the new layout"
  negative       | "is negative, and the new layout has no sign"
}

fn Style.has_point(self) -> Bool { @point is not :implied }

fn Style.point_mark(self) -> u8 {
  if @point is :comma { ',' } else { '.' }
}

fn Style.digit_count(self, width: Width) -> Int {
  width - @sign.columns_before - @sign.columns_after - Int(@has_point())
}

// Returns true if a field of this width has room for a digit, and for all of the decimal places.
pub fn Style.fits_in(self, width: Width) -> Bool { @digit_count(width) >= max(@places, 1) }

fn Format.digit_count(self) -> Int { @style.digit_count(@width) }
fn Format.point_column(self) -> Int { @width - @style.sign.columns_after - @style.places - 1 }

// Returns the column of a digit. Ranks count from 0 at the rightmost digit.
fn Format.column(self, rank: Size) -> Int {
  is_before_point = @style.has_point() and rank >= @style.places
  @width - @style.sign.columns_after - 1 - rank - Int(is_before_point)
}

// What a field holds, apart from its digits. `length` leaves out leading zeros.
data Reading { is_negative: Bool, length: Size }

// Either padding is accepted, whichever the format writes, since the value is the same.
fn Format.read(self, field: [u8]) -> Reading? {
  require field.size == @width

  var written: Size = 0, length: Size = 0
  while written < @digit_count() and field[@column(written)].is_digit() {
    if field[@column(written)] != '0' { length = written + 1 }
    written += 1
  }

  if written == 0 { return none }
  if @style.has_point() {
    if written < @style.places or field[@point_column()] != @style.point_mark() { return none }
  }

  var padding_end = @column(written) + 1
  mark: u8 = match @style.sign {
    :leading => field[0]
    :trailing => field[@width - 1]
    :floating if padding_end > 0 => {
      padding_end -= 1
      field[padding_end]
    }
    :floating | :unsigned => ' '
  }

  if mark is not ' ' | '+' | '-' { return none }
  if not is_blank(field[Int(@style.sign.columns_before)..padding_end]) { return none }
  Reading { is_negative: mark == '-', length }
}

pub fn is_blank(field: [u8]) -> Bool { field.all(byte => byte == ' ') }

// Returns how many digits to write for an amount that needs `length` of them, padding included.
fn Format.digits_to_write(self, length: Int, is_negative: Bool) -> Int fails Misfit {
  if is_negative and @style.sign is :unsigned { fail Misfit.negative }
  room = @digit_count() - Int(is_negative and @style.sign is :floating)
  fraction = if @style.has_point() { @style.places } else { 0 }
  if room < max(length, max(fraction, 1)) { fail Misfit.too_large }

  match @style.padding {
    :zeros => room
    :spaces => min(max(length, fraction + 1), room)
  }
}

// Writes the point and the sign around `written` digits.
fn Format.write_marks(self, edit field: [u8], written: Size, is_negative: Bool) {
  if @style.has_point() { field[@point_column()] = @style.point_mark() }
  mark: u8 = if is_negative { '-' } else { '+' }
  match @style.sign {
    :leading => field[0] = mark
    :trailing => field[@width - 1] = mark
    :floating => if is_negative { field[@column(written)] = mark }
    :unsigned => {}
  }
}

// Fills `target` with the amount that's in `source`. A blank field stays blank.
pub fn convert(from: Format, source: [u8], to: Format, edit target: [u8]) fails Misfit {
  require source.size == from.width, target.size == to.width

  target.fill(' ')
  reading = from.read(source) else {
    if is_blank(source) { return }
    fail Misfit.not_an_amount
  }

  shift = to.style.places - from.style.places
  for rank in 0..min(-shift, reading.length) {
    if source[from.column(rank)] != '0' { fail Misfit.too_precise }
  }

  length = if reading.length == 0 { 0 } else { reading.length + shift }
  written = to.digits_to_write(length, reading.is_negative)
  for rank in 0..written {
    is_from_source = 0 <= rank - shift < reading.length
    target[to.column(rank)] = if is_from_source { source[from.column(rank - shift)] } else { '0' }
  }

  to.write_marks(edit target, written, reading.is_negative)
}
