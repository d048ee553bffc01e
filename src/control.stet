// A control is an amount in the header or the trailer that counts or sums other records.
part proofs/control

import ./amount { Format, Places }
import ./geometry { Geometry, Section }
import ./layout { Field, Kind, Layout, Mistake }
import ./moves { Shape }
import ./record { Conversion }
import ./total { Total }

// What a record of one kind counts for, which is the amount in a field, or else 1. Both are
// indexes, so a term means the same in the old layout and the new.
pub data Term { kind: Size, field: Size? = none }

pub data Control {
  name: Text,    // such as trailer.owed
  option: Text,  // such as sums=bill.due
  section: Section,
  own: Term,
  terms: List<Term>,
}

// How a control compares with the records. A blank one says nothing.
pub data Comparison { name: Text, says: Text?, comes_to: Text, agrees: Bool }

pub Comparison is Shown {
  fn text(self) -> Text {
    if @agrees { return "{@name} agrees: {@comes_to}" }
    stated = if @says is some(number) { "says {number}" } else { "is blank" }
    "{@name} {stated}, and the records come to {@comes_to}"
  }
}

pub fn is_option(word: Str) -> Bool { word.starts_with("counts=") or word.starts_with("sums=") }

fn counted(name: Str, kinds: [Kind]) -> Term fails Mistake {
  Term { kind: kinds.find_where(kind => kind.name == name) else fail Mistake.bad_count }
}

// A kind's or a field's name may have a dot of its own, so the whole name is matched.
fn summed(name: Str, kinds: [Kind]) -> Term fails Mistake {
  var found = List<Term>()
  for index, kind in kinds {
    if kind.section is not :body { continue }
    field_name = name.strip_prefix("{kind.name}.") else continue
    field = kind.fields.find_where(field => field.name == field_name) else continue
    if kind.fields[field].data_type is :text { fail Mistake.bad_sum }
    found.push(Term { kind: index, field })
  }

  [term] = found else fail Mistake.bad_sum
  term
}

// Makes a control of a field that has this option, in a layout that has these kinds.
pub fn Control.new(kinds: [Kind], kind: Size, field: Size, option: Str) -> Control fails Mistake {
  (holder, own) = (kinds[kind], kinds[kind].fields[field])
  if holder.section is :body or own.data_type is :text { fail Mistake.misplaced_control }
  (verb, some(list)) = option.cut('=') else fail Mistake.bad_option
  names = list.split(',').list()
  if names.any(name => names.count(other => other == name) > 1) { fail Mistake.repeated_term }

  terms =
    names.map(name => if verb == "counts" { counted(name, kinds) } else { summed(name, kinds) })
  Control {
    name: "{holder.name}.{own.name}",
    option,
    section: holder.section,
    own: Term { kind, field },
    terms,
  }
}

// It's none for a record of another kind, or a blank amount.
spec fn Term.value(self, layout: Layout, section: Section, bytes: [u8]) -> Int? {
  opaque
  if not layout.has_kind(section, bytes, @kind) { return none }
  match @field {
    some(field) => record.amount_in(layout.kinds[@kind], bytes, field)
    none => amount.one_from(amount.least_power)
  }
}

// What one record adds to the control.
pub spec fn Control.share(self, layout: Layout, section: Section, bytes: [u8]) -> Int {
  opaque
  @terms.sum(term => term.value(layout, section, bytes) else 0)
}

// What the first `count` records of a file come to.
pub spec fn Control.comes_to(
  self,
  layout: Layout,
  geometry: Geometry,
  contents: [u8],
  count: Size,
) -> Int {
  if count == 0 { return 0 }
  @comes_to(layout, geometry, contents, count - 1)
    + @share(layout, geometry.section(count - 1), geometry.record(contents, count - 1))
}

pub spec fn Control.stated(self, layout: Layout, section: Section, bytes: [u8]) -> Int? {
  @own.value(layout, section, bytes)
}

pub spec fn Control.agrees(self, layout: Layout, geometry: Geometry, contents: [u8]) -> Bool {
  index = @index_in(geometry)
  0 <= index < geometry.count
    and @stated(layout, geometry.section(index), geometry.record(contents, index))
      == @comes_to(layout, geometry, contents, geometry.count)
}

// True if each record in `after` is the one with the same number in `before`, converted.
spec fn is_file_converted(conversion: Conversion, shape: Shape, before: [u8], after: [u8]) -> Bool {
  every index in 0..shape.count() {
    (section, source) = (shape.from.section(index), shape.from.record(before, index))
    conversion.fits(section, source)
      and conversion.is_converted(section, source, shape.to.record(after, index))
  }
}

// Converting a file neither spoils a control nor corrects one.
pub proof fn still_agrees(
  control: Control,
  conversion: Conversion,
  shape: Shape,
  before: [u8],
  after: [u8],
) {
  require is_file_converted(conversion, shape, before, after)
  claim control.agrees(conversion.to, shape.to, after)
    == control.agrees(conversion.from, shape.from, before)

  keeps_total(control, conversion, shape, before, after, shape.count())
  if shape.count() == 0 { return }
  index = control.index_in(shape.from)
  (source, target) = (shape.from.record(before, index), shape.to.record(after, index))
  keeps_term(control.own, conversion, shape.from.section(index), source, target)
}

fn format_of(field: Field) -> Format {
  :amount(format) = field.data_type else panic("a control only names amounts")
  format
}

fn Term.places(self, layout: Layout) -> Places {
  index = @field else return 0
  format_of(layout.kinds[@kind].fields[index]).style.places
}

// Returns false if the record is of another kind, or its amount is blank.
fn Term.add_to(self, edit total: Total, layout: Layout, section: Section, record: [u8]) -> Bool {
  claim result == (@value(layout, section, record) is not none)
  claim total.value() == (old total).value() + (@value(layout, section, record) else 0)

  kind = layout.kinds[@kind]
  if not kind.matches(section, record) { return false }
  index = @field else {
    total.add_one()
    return true
  }

  field = kind.fields[index]
  total.add(format_of(field), record[field.start..field.end()])
}

// Returns a zero with enough decimal places to add up and compare the control exactly.
pub fn Control.new_total(self, layout: Layout) -> Total {
  claim result.value() == 0

  var places = @own.places(layout)
  for term in @terms { places = max(places, term.places(layout)) }
  Total(places)
}

// Returns the index of the record that holds the control.
pub fn Control.index_in(self, geometry: Geometry) -> Int {
  if @section is :header { 0 } else { geometry.count - 1 }
}

// Adds what this record counts for.
pub fn Control.tally(self, edit total: Total, layout: Layout, section: Section, record: [u8]) {
  claim total.value() == (old total).value() + @share(layout, section, record)

  for term in @terms { _ = term.add_to(edit total, layout, section, record) }
}

// `record` holds the control, and `total` is what the records come to.
pub fn Control.compare(
  self,
  total: Total,
  layout: Layout,
  section: Section,
  record: [u8],
) -> Comparison {
  claim result.agrees == (@stated(layout, section, record) == total.value())

  var stated = Total(total.places)
  is_stated = @own.add_to(edit stated, layout, section, record)
  places = @own.places(layout)
  Comparison {
    name: @name,
    says: if is_stated { stated.to_text(places) } else { none },
    comes_to: total.to_text(places),
    agrees: is_stated and stated.equals(total),
  }
}
