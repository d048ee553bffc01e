// A control is an amount in the header or the trailer that counts or sums other records.
import ./amount { Format, Places }
import ./geometry { Geometry, Section }
import ./layout { Field, Kind, Layout, Mistake }
import ./total { Total }

// What a record of one kind counts for, which is the amount in a field, or else 1. Both are
// indexes, so a term means the same in the old layout and the new.
pub data Term { kind: Size, field: Size? = none }

pub data Control {
  name: Text,    // such as trailer.owed
  option: Text,  // such as sums=bill.due
  section: Section,
  own: Term,
  terms: List<Term>,
}

// How a control compares with the records. A blank one says nothing.
pub data Comparison { name: Text, says: Text?, comes_to: Text, agrees: Bool }

pub Comparison is Shown {
  fn text(self) -> Text {
    if @agrees { return "{@name} agrees: {@comes_to}" }
    stated = if @says is some(number) { "says {number}" } else { "is blank" }
    "{@name} {stated}, and the records come to {@comes_to}"
  }
}

pub fn is_option(word: Str) -> Bool { word.starts_with("counts=") or word.starts_with("sums=") }

fn counted(name: Str, kinds: [Kind]) -> Term fails Mistake {
  Term { kind: kinds.find_where(kind => kind.name == name) else fail Mistake.bad_count }
}

// A kind's or a field's name may have a dot of its own, so the whole name is matched.
fn summed(name: Str, kinds: [Kind]) -> Term fails Mistake {
  var found = List<Term>()
  for index, kind in kinds {
    if kind.section is not :body { continue }
    field_name = name.strip_prefix("{kind.name}.") else continue
    field = kind.fields.find_where(field => field.name == field_name) else continue
    if kind.fields[field].data_type is :text { fail Mistake.bad_sum }
    found.push(Term { kind: index, field })
  }

  [term] = found else fail Mistake.bad_sum
  term
}

// Makes a control of a field that has this option, in a layout that has these kinds.
pub fn Control.new(kinds: [Kind], kind: Size, field: Size, option: Str) -> Control fails Mistake {
  (holder, own) = (kinds[kind], kinds[kind].fields[field])
  if holder.section is :body or own.data_type is :text { fail Mistake.misplaced_control }
  (verb, some(list)) = option.cut('=') else fail Mistake.bad_option
  names = list.split(',').list()
  if names.any(name => names.count(other => other == name) > 1) { fail Mistake.repeated_term }

  terms =
    names.map(name => if verb == "counts" { counted(name, kinds) } else { summed(name, kinds) })
  Control {
    name: "{holder.name}.{own.name}",
    option,
    section: holder.section,
    own: Term { kind, field },
    terms,
  }
}

fn format_of(field: Field) -> Format {
  :amount(format) = field.data_type else panic("a control only names amounts")
  format
}

fn Term.places(self, layout: Layout) -> Places {
  index = @field else return 0
  format_of(layout.kinds[@kind].fields[index]).style.places
}

// Returns false if the record is of another kind, or its amount is blank.
fn Term.add_to(self, edit total: Total, layout: Layout, section: Section, record: [u8]) -> Bool {
  kind = layout.kinds[@kind]
  if not kind.matches(section, record) { return false }
  index = @field else {
    total.add_one()
    return true
  }

  field = kind.fields[index]
  total.add(format_of(field), record[field.start..field.end()])
}

// Returns a zero with enough decimal places to add up and compare the control exactly.
pub fn Control.new_total(self, layout: Layout) -> Total {
  var places = @own.places(layout)
  for term in @terms { places = max(places, term.places(layout)) }
  Total(places)
}

// Returns the index of the record that holds the control.
pub fn Control.index_in(self, geometry: Geometry) -> Int {
  if @section is :header { 0 } else { geometry.count - 1 }
}

// Adds what this record counts for.
pub fn Control.tally(self, edit total: Total, layout: Layout, section: Section, record: [u8]) {
  for term in @terms { _ = term.add_to(edit total, layout, section, record) }
}

// `record` holds the control, and `total` is what the records come to.
pub fn Control.compare(
  self,
  total: Total,
  layout: Layout,
  section: Section,
  record: [u8],
) -> Comparison {
  var stated = Total(total.places)
  is_stated = @own.add_to(edit stated, layout, section, record)
  places = @own.places(layout)
  Comparison {
    name: @name,
    says: if is_stated { stated.to_text(places) } else { none },
    comes_to: total.to_text(places),
    agrees: is_stated and stated.equals(total),
  }
}
