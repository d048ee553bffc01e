test "fields follow one another, and the ending counts in the size" {
  layout =
    parse("# bills\nname text 5\n\ndue amount 7 sign=trailing places=2  # owed\nending=crlf\n")
  format = Format { width: 7, style: Style { places: 2, sign: :trailing } }
  expect layout.fields == [
    Field { name: "name", start: 0, width: 5, data_type: :text },
    Field { name: "due", start: 5, width: 7, data_type: :amount(format) },
  ]
  expect layout.ending == :crlf and layout.size == 14
  expect parse("name text 5").size == 5
}

test "a mistake is reported with its line" {
  cases: List<(Text, Mistake)> = [
    ("b text", :not_a_field),
    ("b date 8", :not_a_field),
    ("b text 8 pad=zeros", :not_a_field),
    ("b text 0", :bad_width),
    ("b text -1", :bad_width),
    ("b text 99999999999999999999", :bad_width),
    ("b text 1073741824", :bad_width),
    ("b amount 5 places", :bad_option),
    ("b amount 5 places=-1", :bad_option),
    ("b amount 5 sign=red", :bad_option),
    ("b amount 5 color=red", :bad_option),
    ("b amount 5 places=1 places=2", :repeated_option),
    ("a text 2", :repeated_name),
    ("b amount 1 sign=leading", :too_narrow),
    ("b amount 3 places=3 point=dot", :too_narrow),
    ("ending=cr", :bad_ending),
  ]
  for (line, mistake) in cases {
    expect parse("a text 1\n{line}") fails e and e == Invalid { line_number: 2, mistake }
  }

  expect parse("a text 1\nending=lf\nb text 1") fails Invalid {
    line_number: 3,
    mistake: :after_ending,
  }

  expect parse(each("", "# nothing", "ending=lf")) fails Invalid { mistake: :no_fields, .. }
}

test "a damaged layout is refused or read, with no panic" (position: u8, byte: u8) {
  var text = copy "a text 1\nb amount 9 places=2 point=dot sign=leading pad=spaces\nending=lf".bytes
  text[position % text.size] = byte
  layout = parse(text.utf8_lossy()) catch _ { return }
  expect layout.size == layout.fields.sum(field => field.width) + layout.ending.bytes.size
}
