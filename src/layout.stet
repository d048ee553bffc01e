// Reads a layout file, which lists a record's fields in order. README.md has the syntax.
import system
import ./amount { Format, Padding, Places, Point, Sign, Style, Width }

pub type DataType = text | amount(Format)

pub data Field { name: Text, start: Size, width: Width, data_type: DataType }
  where if data_type is :amount(format) { format.width == width } else { true }

pub table Ending | bytes: Str {
  nothing        | ""
  lf             | "\n"
  crlf           | "\r\n"
}

// `size` is the size of a record, with its ending.
pub type Layout {
  pub readonly fields: List<Field>,
  pub readonly ending: Ending,
  pub readonly size: Width,
}
  claim tile(@fields, @size - @ending.bytes.size)

pub table Mistake | message: Str {
  not_a_field     | "expected NAME text WIDTH, NAME amount WIDTH [OPTION...] or ending=ENDING"
  bad_width       | "a width is a whole number, from 1 up to 1 GiB for the whole record"
  bad_option      | "the options are places=N, point=implied|dot|comma, pad=zeros|spaces and sign=unsigned|leading|trailing|floating"
  repeated_option | "an option is given twice"
  repeated_name   | "two fields have this name"
  too_narrow      | "the width has no room for the sign, the point and the digits"
  bad_ending      | "the ending is lf, crlf or nothing"
  after_ending    | "the ending has to come last"
  no_fields       | "there are no fields"
}

pub data Invalid { line_number: Int, mistake: Mistake }

Invalid is Shown {
  fn text(self) -> LogLine {
    "line {@line_number}: {system.unquoted_line(@mistake.message)}"
  }
}

pub fn Field.end(self) -> Int { @start + @width }

// True if the fields cover the first `size` bytes of a record, in order, with no gap or overlap.
pub spec fn tile(fields: [Field], size: Int) -> Bool {
  size == (if fields.last() is some(last) { last.start + last.width } else { 0 })
    and every index, field in fields {
      field.start
          == (if index == 0 { 0 } else { fields[index - 1].start + fields[index - 1].width })
        and field.start + field.width <= size
        and every earlier in fields[..index] { earlier.start + earlier.width <= field.start }
    }
}

fn parse_places(text: Str) -> Places? { Places.of(try text.parse_digits(10)) }
fn parse_width(text: Str) -> Width? { Width.of(try text.parse_digits(10)) }

fn parse_style(options: [Str]) -> Style fails Mistake {
  var style = Style {}, seen = Set<Text>()
  for option in options {
    (name, some(value)) = option.cut('=') else fail Mistake.bad_option
    if seen.has(name) { fail Mistake.repeated_option }
    seen.add(name)
    match name {
      "places" => style.places = parse_places(value) else fail Mistake.bad_option
      "point" => style.point = Point.from_name(value) else fail Mistake.bad_option
      "sign" => style.sign = Sign.from_name(value) else fail Mistake.bad_option
      "pad" => style.padding = Padding.from_name(value) else fail Mistake.bad_option
      else => fail Mistake.bad_option
    }
  }

  style
}

fn parse_field(words: [Str], start: Size) -> Field fails Mistake {
  [name, data_type, digits, ..] = words else fail Mistake.not_a_field
  width = parse_width(digits) else fail Mistake.bad_width
  if data_type == "text" and words.size == 3 {
    return Field { name, start, width, data_type: :text }
  }

  if data_type != "amount" { fail Mistake.not_a_field }

  style = parse_style(words[3..])
  if not style.fits_in(width) { fail Mistake.too_narrow }
  Field { name, start, width, data_type: :amount(Format { width, style }) }
}

// A layout as far as it has been read.
type Draft { fields: List<Field> = [], ending: Ending? = none, size: Size = 0 }
  claim tile(@fields, @size - (@ending else :nothing).bytes.size)

fn Draft.add_line(edit self, words: [Str]) fails Mistake {
  if @ending is not none { fail Mistake.after_ending }
  if words is [word] and word.strip_prefix("ending=") is some(name) {
    ending = Ending.from_name(name) else fail Mistake.bad_ending
    @ending = ending
    @size += ending.bytes.size
  } else {
    field = parse_field(words, @size)
    if @fields.any(other => other.name == field.name) { fail Mistake.repeated_name }
    @size += field.width
    @fields.push(field)
  }

  if @size > amount.max_width { fail Mistake.bad_width }
}

pub fn parse(text: Str) -> Layout fails Invalid {
  var draft = Draft {}, line_number = 1
  for index, line in text.lines() {
    line_number = index + 1
    words = line.cut('#').0.words().list()
    if words.is_empty() { continue }
    draft.add_line(words) catch mistake { fail Invalid { line_number, mistake } }
  }

  if draft.fields.is_empty() { fail Invalid { line_number, mistake: :no_fields } }
  Layout { fields: draft.fields, ending: draft.ending else :nothing, size: draft.size }
}
