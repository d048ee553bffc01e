// A control is an amount in the header or the trailer that counts or sums other records.
import ./amount { Format, Places }
import ./geometry { Geometry, Section }
import ./layout { Field, Kind, Mistake }
import ./total { Total }

// Where an amount is in its record.
pub data Slot { start: Size, format: Format }

// What each record of one kind adds to a control.
pub data Term { section: Section, tag: Text, adds: Addend }
pub type Addend = one | amount(Slot)

pub data Control {
  name: Text,    // such as trailer.owed
  option: Text,  // such as sums=bill.due
  section: Section,
  slot: Slot,
  terms: List<Term>,
}

// How a control compares with the records. A blank one says nothing.
pub data Comparison { name: Text, says: Text?, comes_to: Text, agrees: Bool }

pub Comparison is Shown {
  fn text(self) -> Text {
    if @agrees { return "{@name} agrees: {@comes_to}" }
    stated = if @says is some(number) { "says {number}" } else { "is blank" }
    "{@name} {stated}, and the records come to {@comes_to}"
  }
}

pub fn is_option(word: Str) -> Bool { word.starts_with("counts=") or word.starts_with("sums=") }

fn slot_of(field: Field) -> Slot? {
  if field.data_type is :amount(format) { Slot { start: field.start, format } } else { none }
}

fn counted(name: Str, kinds: [Kind]) -> Term fails Mistake {
  kind = kinds.first_where(kind => kind.name == name) else fail Mistake.bad_count
  Term { section: kind.section, tag: kind.tag, adds: :one }
}

// A kind's or a field's name may have a dot of its own, so the whole name is matched.
fn summed(name: Str, kinds: [Kind]) -> Term fails Mistake {
  var found = List<Term>()
  for kind in kinds {
    if kind.section is not :body { continue }
    field_name = name.strip_prefix("{kind.name}.") else continue
    field = kind.fields.first_where(field => field.name == field_name) else continue
    slot = slot_of(field) else fail Mistake.bad_sum
    found.push(Term { section: :body, tag: kind.tag, adds: :amount(slot) })
  }

  [term] = found else fail Mistake.bad_sum
  term
}

// Makes a control of a field that has this option, in a layout that has these kinds.
pub fn Control.new(kind: Kind, field: Field, option: Str, kinds: [Kind]) -> Control fails Mistake {
  if kind.section is :body { fail Mistake.misplaced_control }
  slot = slot_of(field) else fail Mistake.misplaced_control
  (verb, some(list)) = option.cut('=') else fail Mistake.bad_option
  names = list.split(',').list()
  if names.any(name => names.count(other => other == name) > 1) { fail Mistake.repeated_term }

  terms =
    names.map(name => if verb == "counts" { counted(name, kinds) } else { summed(name, kinds) })
  Control { name: "{kind.name}.{field.name}", option, section: kind.section, slot, terms }
}

// Returns the decimal places that it takes to add up and compare the control exactly.
pub fn Control.places(self) -> Places {
  var most = @slot.format.style.places
  for term in @terms {
    if term.adds is :amount(slot) { most = max(most, slot.format.style.places) }
  }

  most
}

// Returns the index of the record that holds the control.
pub fn Control.index_in(self, geometry: Geometry) -> Int {
  if @section is :header { 0 } else { geometry.count - 1 }
}

// Adds what this record counts for.
pub fn Control.tally(self, section: Section, record: [u8], edit total: Total) {
  for term in @terms {
    if term.section != section or not record.starts_with(term.tag) { continue }
    match term.adds {
      :one => total.add_one()
      :amount(slot) => total.add(slot.format, record[slot.start..slot.start + slot.format.width])
    }
  }
}

// `field` is the control's own, and `total` is what the records come to.
pub fn Control.compare(self, field: [u8], total: Total) -> Comparison {
  var stated = Total(total.places)
  stated.add(@slot.format, field)
  places = @slot.format.style.places
  says: Text? = if amount.is_blank(field) { none } else { stated.to_text(places) }
  agrees = says is not none and stated.equals(total)
  Comparison { name: @name, says, comes_to: total.to_text(places), agrees }
}
