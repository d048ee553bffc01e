fn converted(source: Str, from: Style, width: Width, to: Style) -> Text {
  var target = List.filled(width, u8('?'))
  convert(
    Format { width: source.size, style: from },
    source,
    Format { width, style: to },
    edit target,
  )
  target.utf8_lossy()
}

const cents = Style { places: 2, sign: :floating }
const printed = Style { places: 2, point: :dot, sign: :floating, padding: :spaces }

test "the sign stays outside the padding" {
  expect converted("  -1.25", printed, 8, cents) == "-0000125"
  expect converted("-0125", cents, 8, printed) == "   -1.25"
  expect converted("-0125", cents, 8, Style { ..printed, sign: :leading }) == "-   1.25"
  expect converted("-0125", cents, 8, Style { ..cents, sign: :trailing }) == "0000125-"
}

test "decimal places are added, and dropped only if they're zeros" {
  expect converted("00125", cents, 8, Style { places: 4, point: :comma }) == "001,2500"
  expect converted("    5", cents, 6, printed) == "  0.05"
  expect converted("00120", cents, 5, Style { places: 1 }) == "00012"
  expect converted("00125", cents, 9, Style { places: 1 }) fails :too_precise
}

test "a negative zero keeps its sign, and a blank isn't a zero" {
  expect converted("-000", cents, 6, printed) == " -0.00"
  expect converted("-000", cents, 6, Style {}) fails :negative
  expect converted("    ", cents, 6, cents) == "      "
}

test "a floating sign needs a column" {
  expect converted("999+", Style { sign: :trailing }, 3, Style { sign: :floating }) == "999"
  expect converted("999-", Style { sign: :trailing }, 3, Style { sign: :floating }) fails :too_large
}

test "an amount may be longer than any machine integer" {
  nines = "9".repeat(60)
  expect converted("-{nines}", cents, 64, Style { ..cents, places: 3 }) == "-00{nines}0"
}

test "anything else isn't an amount" {
  source =
    each("1 2.50", " 1250 ", "001250", " 12,50", "--1.50", "- 1.50", "0-1.50", "  1. 5", "   .  ")
  expect converted(source, printed, 9, printed) fails :not_an_amount
  expect converted("-12", Style {}, 9, printed) fails :not_an_amount
  expect converted("012", Style { sign: :leading }, 9, printed) fails :not_an_amount
  expect converted("  -", cents, 9, printed) fails :not_an_amount
}

type FewPlaces = Int where 0 <= it <= 3
data SmallStyle { places: FewPlaces, point: Point, sign: Sign, padding: Padding }

fn SmallStyle.style(self) -> Style {
  Style { places: @places, point: @point, sign: @sign, padding: @padding }
}

// A plain model, which prints a number of thousandths by arithmetic. It's none if that can't be
// done.
fn model(thousandths: Int, is_negative: Bool, width: Int, style: SmallStyle) -> Text? {
  step = Int(10).pow(3 - style.places)
  if thousandths % step != 0 or (is_negative and style.sign is :unsigned) { return none }
  mark = if is_negative { "-" } else { "+" }
  before = if style.sign is :leading { mark } else { "" }
  after = if style.sign is :trailing { mark } else { "" }
  minus = if style.sign is :floating and is_negative { "-" } else { "" }
  room = width - before.size - after.size - minus.size

  var number = "{thousandths / step}"
  if style.point is not :implied {
    fraction = if style.places == 0 {
      ""
    } else {
      (thousandths % 1000 / step).zero_pad(style.places)
    }

    number = "{thousandths / 1000}{if style.point is :dot { "." } else { "," }}{fraction}"
    if number.size > room and style.places > 0 { number = "{number.trim_prefix("0")}" }
  }

  if number.size > room { return none }
  match style.padding {
    :zeros => "{before}{minus}{number.pad_start(room, '0')}{after}"
    :spaces => "{before}{" ".repeat(room - number.size)}{minus}{number}{after}"
  }
}

test "agrees with a model that uses arithmetic" (
  units: u16,
  is_negative: Bool,
  from: SmallStyle,
  to: SmallStyle,
) {
  thousandths = Int(units) * Int(10).pow(3 - from.places)
  for old_width in 1..=9 {
    if not from.style().fits_in(old_width) { continue }
    source = model(thousandths, is_negative, old_width, from) else continue
    for width in 1..=11 {
      if not to.style().fits_in(width) { continue }
      actual: Text? = some(converted(source, from.style(), width, to.style())) catch _ { none }
      expect actual == model(thousandths, is_negative, width, to)
    }
  }
}
