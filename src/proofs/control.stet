// Lemmas that show that converting the records changes nothing that a control counts or sums.
part of control

proof fn keeps_term(
  term: Term,
  conversion: Conversion,
  section: Section,
  source: [u8],
  target: [u8],
) {
  require conversion.fits(section, source), conversion.is_converted(section, source, target)
  claim term.value(conversion.to, section, target) == term.value(conversion.from, section, source)

  if term.field is some(field) and conversion.from.has_kind(section, source, term.kind) {
    record.keeps_amount(conversion, section, source, target, term.kind, field)
  }
}

proof fn keeps_total(
  control: Control,
  conversion: Conversion,
  shape: Shape,
  before: [u8],
  after: [u8],
  count: Size,
) {
  require is_file_converted(conversion, shape, before, after), count <= shape.count()
  claim control.comes_to(conversion.to, shape.to, after, count)
    == control.comes_to(conversion.from, shape.from, before, count)

  if count == 0 { return }
  keeps_total(control, conversion, shape, before, after, count - 1)
  section = shape.from.section(count - 1)
  (source, target) = (shape.from.record(before, count - 1), shape.to.record(after, count - 1))
  prove every term in control.terms {
    term.value(conversion.to, section, target) == term.value(conversion.from, section, source)
  } by {
    keeps_term(term, conversion, section, source, target)
  }
}
