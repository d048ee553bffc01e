// Reads a layout file, which lists each kind of record and its fields. README.md has the syntax.
import system
import ./amount { Format, Padding, Places, Point, Sign, Style, Width }
import ./control { Control }
import ./geometry { Section, Sizes }

pub type DataType = text | amount(Format)

pub data Field { name: Text, start: Size, width: Width, data_type: DataType }
  where if data_type is :amount(format) { format.width == width } else { true }

pub table Ending | bytes: Str {
  nothing        | ""
  lf             | "\n"
  crlf           | "\r\n"
}

// A kind of record. `size` includes the tag and the ending. A kind with no tag has an empty one.
pub type Kind {
  pub readonly name: Text,
  pub readonly section: Section,
  pub readonly tag: Text,
  pub readonly fields: List<Field>,
  pub readonly ending: Ending,
  pub readonly size: Width,
}
  claim tile(@fields, @tag.size, @size - @ending.bytes.size)

// A layout that names no kinds has one, whose name is empty. `source` is the text that was parsed.
pub type Layout {
  pub readonly kinds: List<Kind>,
  pub readonly sizes: Sizes,
  pub readonly controls: List<Control>,
  pub readonly source: Text,
}
  claim every kind in @kinds { kind.size == @sizes.of(kind.section) }
  claim every section: Section {
    @sizes.of(section) == 0 or any kind in @kinds { kind.section == section }
  }
  claim are_distinct(@kinds)

pub table Mistake   | message: Str {
  not_a_field       | "expected NAME text WIDTH, NAME amount WIDTH [OPTION...] or ending=ENDING"
  bad_width         | "a width is a whole number, from 1 up to 1 GiB for the whole record"
  bad_option        | "the options are places=N, point=implied|dot|comma, pad=zeros|spaces and sign=unsigned|leading|trailing|floating"
  repeated_option   | "an option is given twice"
  repeated_name     | "two fields have this name"
  too_narrow        | "the width has no room for the sign, the point and the digits"
  bad_ending        | "the ending is lf, crlf or nothing"
  after_ending      | "the ending has to come last"
  no_fields         | "there are no fields"
  bad_heading       | "expected [NAME] or [NAME TAG], with a tag of printable ASCII that has no space or #"
  before_kind       | "a field comes before this first kind"
  repeated_kind     | "two kinds have this name"
  ambiguous_tag     | "several body kinds each need a tag, and none of those may begin another"
  different_length  | "all body kinds need the same length"
  out_of_order      | "the header has to be the first kind, and the trailer the last"
  no_body           | "there has to be a kind besides the header and the trailer"
  misplaced_control | "only an amount in the header or the trailer can be a control"
  second_control    | "a control has just one counts= or sums= option"
  bad_count         | "counts= has to list kinds that the layout has"
  bad_sum           | "sums= has to list amounts of body kinds, each as a KIND.FIELD that names just one"
  repeated_term     | "the control names something twice"
}

pub data Invalid { line_number: Int, mistake: Mistake }

Invalid is Shown {
  fn text(self) -> LogLine {
    "line {@line_number}: {system.unquoted_line(@mistake.message)}"
  }
}

pub fn Field.end(self) -> Int { @start + @width }

// True if the fields cover a record from `start` up to `end`, in order, with no gap or overlap.
pub spec fn tile(fields: [Field], start: Int, end: Int) -> Bool {
  start <= end
    and end == (if fields.last() is some(last) { last.start + last.width } else { start })
    and every index, field in fields {
      field.start
          == (if index == 0 { start } else { fields[index - 1].start + fields[index - 1].width })
        and start <= field.start
        and field.start + field.width <= end
        and every earlier in fields[..index] { earlier.start + earlier.width <= field.start }
    }
}

// Returns true if a record could be taken for either kind.
fn Kind.clashes_with(self, other: Kind) -> Bool {
  @section == other.section
    and (@tag.bytes.starts_with(other.tag) or other.tag.bytes.starts_with(@tag))
}

spec fn are_distinct(kinds: [Kind]) -> Bool {
  every index, kind in kinds {
    every earlier in 0..index { not kinds[earlier].clashes_with(kind) }
  }
}

// True if the record has the section and the tag of the kind with this index, and of no other.
pub spec fn Layout.has_kind(self, section: Section, record: [u8], index: Int) -> Bool {
  0 <= index < @kinds.size and every other, kind in @kinds {
    (kind.section == section and record.starts_with(kind.tag)) == (other == index)
  }
}

pub fn Kind.matches(self, section: Section, record: [u8]) -> Bool {
  @section == section and record.starts_with(@tag)
}

// Returns the index of the record's kind.
pub fn Layout.find_kind(self, section: Section, record: [u8]) -> Int? {
  claim every index: Int { (result == index) == @has_kind(section, record, index) }

  @kinds.find_where(kind => kind.matches(section, record))
}

fn parse_places(text: Str) -> Places? { Places.of(try text.parse_digits(10)) }
fn parse_width(text: Str) -> Width? { Width.of(try text.parse_digits(10)) }

fn parse_style(options: [Str]) -> Style fails Mistake {
  var style = Style {}, seen = Set<Text>()
  for option in options {
    (name, some(value)) = option.cut('=') else fail Mistake.bad_option
    if seen.has(name) { fail Mistake.repeated_option }
    seen.add(name)
    match name {
      "places" => style.places = parse_places(value) else fail Mistake.bad_option
      "point" => style.point = Point.from_name(value) else fail Mistake.bad_option
      "sign" => style.sign = Sign.from_name(value) else fail Mistake.bad_option
      "pad" => style.padding = Padding.from_name(value) else fail Mistake.bad_option
      else => fail Mistake.bad_option
    }
  }

  style
}

fn parse_field(words: [Str], start: Size) -> Field fails Mistake {
  [name, data_type, digits, ..] = words else fail Mistake.not_a_field
  width = parse_width(digits) else fail Mistake.bad_width
  if data_type == "text" and words.size == 3 {
    return Field { name, start, width, data_type: :text }
  }

  if data_type != "amount" { fail Mistake.not_a_field }

  style = parse_style(words[3..])
  if not style.fits_in(width) { fail Mistake.too_narrow }
  Field { name, start, width, data_type: :amount(Format { width, style }) }
}

// A kind as far as it has been read, which is without its ending.
type KindDraft { line_number: Int, name: Text, tag: Text, fields: List<Field>, size: Size }
  claim tile(@fields, @tag.size, @size)

fn KindDraft.new(line_number: Int, name: Str, tag: Str) -> KindDraft {
  KindDraft { line_number, name, tag, fields: [], size: tag.size }
}

fn KindDraft.add_field(edit self, words: [Str]) fails Mistake {
  field = parse_field(words, @size)
  if @fields.any(other => other.name == field.name) { fail Mistake.repeated_name }
  @size += field.width
  @fields.push(field)
  if @size > amount.max_width { fail Mistake.bad_width }
}

fn KindDraft.finish(self, ending: Ending, earlier: [Kind]) -> Kind fails Mistake {
  if @fields.is_empty() { fail Mistake.no_fields }
  section = Section.from_name(@name) else :body
  kind = Kind {
    name: @name,
    section,
    tag: @tag,
    fields: @fields,
    ending,
    size: @size + ending.bytes.size,
  }

  if earlier.any(other => other.name == kind.name) { fail Mistake.repeated_kind }
  if earlier.any(other => other.clashes_with(kind)) { fail Mistake.ambiguous_tag }
  if earlier.any(other => Int(other.section) > Int(section)) { fail Mistake.out_of_order }
  if earlier.any(other => other.section == section and other.size != kind.size) {
    fail Mistake.different_length
  }

  kind
}

// A field's name may begin with a bracket too.
fn is_heading(words: [Str]) -> Bool {
  words[0].starts_with("[") and words is not [_, "text" | "amount", ..]
}

fn parse_heading(line_number: Int, line: Str) -> KindDraft? {
  words = (try line.trim_prefix("[").strip_suffix("]")).words().list()
  tag = words.get(1) else ""
  if words.size > 2 or tag.bytes.any(byte => byte is not '!'..='~') { return none }
  KindDraft(line_number, try words.first(), tag)
}

// A control may name kinds that haven't been read yet. `kind` and `field` are its own indexes.
data ControlDraft { line_number: Int, kind: Int, field: Int, option: Text }

fn ControlDraft.finish(self, kinds: [Kind]) -> Control fails Invalid {
  Control(kinds, @kind, @field, @option) catch mistake {
    fail Invalid { line_number: @line_number, mistake }
  }
}

// A layout as far as it has been read.
type Draft {
  kinds: List<KindDraft> = [],
  controls: List<ControlDraft> = [],
  ending: Ending? = none,
}

fn Draft.add_field(edit self, line_number: Int, words: [Str]) fails Mistake {
  if @kinds.is_empty() { @kinds.push(KindDraft(line_number, "", "")) }
  kind = @kinds.size - 1
  var others = List<Str>()
  for index, word in words {
    if index < 3 or not control.is_option(word) {
      others.push(word)
    } else if @controls.last()?.line_number == line_number {
      fail Mistake.second_control
    } else {
      @controls.push(ControlDraft {
        line_number,
        kind,
        field: @kinds[kind].fields.size,
        option: word,
      })
    }
  }

  @kinds[kind].add_field(others)
}

fn Draft.add_line(edit self, line_number: Int, words: [Str]) fails Mistake {
  if @ending is not none { fail Mistake.after_ending }
  if words is [word] and word.strip_prefix("ending=") is some(name) {
    ending = Ending.from_name(name) else fail Mistake.bad_ending
    if @kinds.any(kind => kind.size + ending.bytes.size > amount.max_width) {
      fail Mistake.bad_width
    }

    @ending = ending
  } else if is_heading(words) {
    kind = parse_heading(line_number, words.join(" ")) else fail Mistake.bad_heading
    if @kinds is [first] and first.name.is_empty() { fail Mistake.before_kind }
    @kinds.push(kind)
  } else {
    @add_field(line_number, words)
  }
}

fn size_in(kinds: [Kind], section: Section) -> Int {
  kinds.first_where(kind => kind.section == section)?.size else 0
}

pub fn parse(text: Str) -> Layout fails Invalid {
  var draft = Draft {}, line_number = 1
  for index, line in text.lines() {
    line_number = index + 1
    words = line.cut('#').0.words().list()
    if words.is_empty() { continue }
    draft.add_line(line_number, words) catch mistake { fail Invalid { line_number, mistake } }
  }

  var kinds = List<Kind>()
  for kind in draft.kinds {
    invariant are_distinct(kinds)
    invariant every first in kinds {
      every second in kinds { first.section != second.section or first.size == second.size }
    }

    finished = kind.finish(draft.ending else :nothing, kinds) catch mistake {
      fail Invalid { line_number: kind.line_number, mistake }
    }

    kinds.push(finished)
  }

  if kinds.is_empty() { fail Invalid { line_number, mistake: :no_fields } }
  body = Width.of(size_in(kinds, :body)) else fail Invalid { line_number, mistake: :no_body }
  sizes = Sizes { header: size_in(kinds, :header), body, trailer: size_in(kinds, :trailer) }
  Layout {
    kinds,
    sizes,
    controls: draft.controls.map(pending => pending.finish(kinds)),
    source: text,
  }
}
