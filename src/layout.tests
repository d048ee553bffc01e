import ./control { Term }

test "fields follow one another, and the ending counts in the size" {
  layout =
    parse("# bills\nname text 5\n\ndue amount 7 sign=trailing places=2  # owed\nending=crlf\n")
  format = Format { width: 7, style: Style { places: 2, sign: :trailing } }
  expect layout.kinds[0].fields == [
    Field { name: "name", start: 0, width: 5, data_type: :text },
    Field { name: "due", start: 5, width: 7, data_type: :amount(format) },
  ]
  expect layout.kinds[0].ending == :crlf and layout.sizes == Sizes { body: 14 }
  expect parse("name text 5").sizes == Sizes { body: 5 }
}

test "a mistake is reported with its line" {
  cases: List<(Text, Mistake)> = [
    ("b text", :not_a_field),
    ("b date 8", :not_a_field),
    ("b text 8 pad=zeros", :not_a_field),
    ("b text 0", :bad_width),
    ("b text -1", :bad_width),
    ("b text 99999999999999999999", :bad_width),
    ("b text 1073741824", :bad_width),
    ("b amount 5 places", :bad_option),
    ("b amount 5 places=-1", :bad_option),
    ("b amount 5 sign=red", :bad_option),
    ("b amount 5 color=red", :bad_option),
    ("b amount 5 places=1 places=2", :repeated_option),
    ("a text 2", :repeated_name),
    ("b amount 1 sign=leading", :too_narrow),
    ("b amount 3 places=3 point=dot", :too_narrow),
    ("ending=cr", :bad_ending),
  ]
  for (line, mistake) in cases {
    expect parse("a text 1\n{line}") fails e and e == Invalid { line_number: 2, mistake }
  }

  expect parse("a text 1\nending=lf\nb text 1") fails Invalid {
    line_number: 3,
    mistake: :after_ending,
  }

  expect parse(each("", "# nothing", "ending=lf")) fails Invalid { mistake: :no_fields, .. }
}

test "a damaged layout is refused or read, with no panic" (position: u8, byte: u8) {
  whole = each(
    "a text 1\nb amount 9 places=2 point=dot sign=leading pad=spaces\nending=lf",
    "[a A]\nb text 2\n[c CD]\nb amount 1\nending=lf",
  )
  var text = copy whole.bytes
  text[position % text.size] = byte
  layout = parse(text.utf8_lossy()) catch _ { return }
  for kind in layout.kinds {
    expect layout.sizes.of(kind.section)
      == kind.tag.size + kind.fields.sum(field => field.width) + kind.ending.bytes.size
  }
}

test "a kind's fields follow its tag, and the ending applies to every kind" {
  layout = parse("[bill B]  # owed\ndue amount 3\n  [fee  FE]\ndue amount 2\nending=lf")
  expect layout.kinds.map(kind => "{kind.name} {kind.tag} {kind.fields[0].start} {kind.size}")
    == ["bill B 1 5", "fee FE 2 5"]
  expect parse("[bill]\ndue amount 3").kinds[0].tag == ""
  expect parse("[bill [~]]\ndue amount 3").kinds[0].tag == "[~]"
  expect parse("[bill text]\ndue amount 3").kinds[0].tag == "text"
}

test "a field's name may still look like a heading or a control" {
  name = each("[a]", "[a", "[", "sums=a")
  expect parse("{name} text 1").kinds[0].fields[0].name == name
}

// A slash stands for a line break.
fn expect_mistake(text: Str, line_number: Int, mistake: Mistake) {
  expect parse(text.replace(" / ", "\n")) fails e and e == Invalid { line_number, mistake }
}

test "a mistake in the kinds is reported with its line" {
  for heading in [
    "[]",
    "[bill",
    "[bill B",
    "[bill B C]",
    "[bill B] x",
    "[bill é]",
    "[bill \u{7f}]",
  ] {
    expect_mistake("{heading} / a text 1", 1, :bad_heading)
  }

  expect_mistake("a text 1 / [bill B] / a text 1", 2, :before_kind)
  expect_mistake("[bill B] / [fee F] / a text 1", 1, :no_fields)
  expect_mistake("[bill B] / a text 1 / [fee F] / ending=lf", 3, :no_fields)
  expect_mistake("[bill B] / a text 1 / a text 1", 3, :repeated_name)
  expect_mistake("[bill B] / a text 1 / [bill F] / a text 1", 3, :repeated_kind)
  expect_mistake("[bill B] / a text 1 / [fee FE] / a text 1", 3, :different_length)
  expect_mistake("[bill B] / a text 1 / ending=lf / [fee F] / a text 1", 4, :after_ending)
  expect_mistake("[bill B] / a text 1073741824", 2, :bad_width)
  expect_mistake("[bill B] / a text 1073741823 / ending=lf", 3, :bad_width)
  for (first, second) in [("B", "B"), ("B", "BF"), ("BF", "B"), ("", "F"), ("B", ""), ("", "")] {
    expect_mistake(
      "[bill {first}] / a text {3 - first.size} / [fee {second}] / a text {3 - second.size}",
      3,
      :ambiguous_tag,
    )
  }
}

test "a header and a trailer have their own lengths, and any tag or none" {
  expect parse("[header]\na text 7\n[bill B]\na text 1\n[trailer B]\na text 4\nending=crlf").sizes
    == Sizes { header: 9, body: 4, trailer: 7 }
  expect parse("[header H]\na text 7\n[body]\na text 1").sizes == Sizes { header: 8, body: 1 }
  expect parse("[bill]\na text 7\n[trailer]\na text 1").sizes == Sizes { body: 7, trailer: 1 }
}

test "they come first and last, around a body" {
  expect_mistake("[bill] / a text 1 / [header] / a text 1", 3, :out_of_order)
  expect_mistake("[trailer] / a text 1 / [bill] / a text 1", 3, :out_of_order)
  expect_mistake("[header A] / a text 1 / [header B] / a text 1", 3, :repeated_kind)
  expect_mistake("[header] / a text 1 / [trailer] / a text 1", 4, :no_body)
}

const bills_and_fees = "[bill B] / name text 1 / due amount 2 / [fee F] / due amount 3"

test "a control names kinds or their amounts, even those that come after it" {
  text = "[header] / all amount 1 counts=fee,header / net amount 4 sums=fee.due,bill.due places=1"
  [all, net] =
    parse("{text} / {bills_and_fees}".replace(" / ", "\n")).controls else panic("there are two")
  expect all.name == "header.all" and all.terms == [Term { kind: 2 }, Term { kind: 0 }]
  expect net.own == Term { kind: 0, field: 1 }
  expect net.terms == [Term { kind: 2, field: 0 }, Term { kind: 1, field: 1 }]
}

test "a control that names something missing, unsuitable or twice is a mistake" {
  cases: List<(Text, Mistake)> = [
    ("counts=", :bad_count),
    ("counts=bill,", :bad_count),
    ("counts=header", :bad_count),
    ("counts=bill.due", :bad_count),
    ("counts=bill,fee,bill", :repeated_term),
    ("sums=", :bad_sum),
    ("sums=bill", :bad_sum),
    ("sums=bill.kwh", :bad_sum),
    ("sums=reading.due", :bad_sum),
    ("sums=bill.name", :bad_sum),
    ("sums=trailer.all", :bad_sum),
    ("sums=fee.due,fee.due", :repeated_term),
    ("counts=bill counts=fee", :second_control),
    ("counts=bill sums=bill.due", :second_control),
  ]
  for (option, mistake) in cases {
    expect_mistake("{bills_and_fees} / [trailer] / all amount 1 {option} / ending=lf", 7, mistake)
  }

  expect_mistake("{bills_and_fees} / [trailer] / all text 1 counts=bill", 7, :misplaced_control)
  expect_mistake("[bill] / all amount 1 counts=bill", 2, :misplaced_control)
  expect_mistake("all amount 1 counts=", 1, :misplaced_control)
}

test "a summed name may have dots, if it's just one field's" {
  (first, last) = ("[a.b A] / c amount 1", "[trailer] / all amount 1 sums=a.b.c")
  expect parse("{first} / {last}".replace(" / ", "\n")).controls[0].terms
    == [Term { kind: 0, field: 0 }]
  expect_mistake("{first} / [a B] / b.c amount 1 / {last}", 6, :bad_sum)
}
