fn between(from: Str, to: Str) -> Conversion { Conversion(layout.parse(from), layout.parse(to)) }

fn converted(from: Str, to: Str, source: Str) -> Text {
  conversion = between(from, to)
  var target = List.filled(conversion.to.sizes.body, u8('?'))
  conversion.convert(:body, source, edit target)
  target.utf8_lossy()
}

const narrow = "name text 4\ndue amount 5 places=2 sign=floating\nending=lf"

test "each field is widened, and the ending may change" {
  wide = "name text 6\ndue amount 9 places=3 point=dot sign=trailing\nending=crlf"
  expect converted(narrow, wide, " Ann-0125\n") == " Ann  0001.250-\r\n"
}

test "a text may shrink by its trailing spaces, and by nothing else" {
  to = "name text 3\ndue amount 8 places=2"
  expect converted(narrow, to, "Ann 00125\n") == "Ann00000125"
  expect converted(narrow, to, "Anna00125\n") fails :long_text("name", _)
}

test "a text carries any bytes" (source: [u8; 4]) {
  var target = [u8(0); 6]
  between("raw text 4", "raw text 6").convert(:body, source, edit target)
  expect target[..4] == source[..] and target[4..] == "  ".bytes
}

test "a misfit names the field and what it holds" {
  expect converted(narrow, narrow, "Ann 00125 ") fails :bad_ending
  expect converted(narrow, "name text 4\ndue amount 9 places=2", "Ann -0125\n") fails misfit
    and "{misfit}" == `due "-0125" is negative, and the new layout has no sign`
}

test "layouts have to have the same fields, and records can't shrink" {
  expect between("a text 1\nb text 1", each("a text 9", "b text 1\na text 1")) fails e
    and "{e}".contains("same fields")
  expect between("a text 1", "a amount 2") fails Mismatch(:different_type("a"))
  expect between("a text 2", "a text 1") fails Mismatch(:shorter(""))
}

const two_kinds = "[bill B]\ndue amount 3\n[note NO]\ndue text 2"

test "a record keeps its tag, and is converted by its own kind's fields" {
  wide = "[bill B]\ndue amount 5 places=1\n[note NO]\ndue text 4"
  expect converted(two_kinds, wide, "B012") == "B00120"
  expect converted(two_kinds, wide, "NO12") == "NO12  "
  expect converted(two_kinds, wide, each("N012", "b012", " B12")) fails :bad_tag
}

test "layouts have to have the same kinds and tags, in the same order" {
  other: Text = each(
    two_kinds.replace("note", "memo"),
    two_kinds.replace("NO", "NB"),
    "[note NO]\ndue text 2\n[bill B]\ndue amount 3",
    "[bill B]\ndue amount 3",
  )
  expect between(two_kinds, other) fails Mismatch(:different_kinds)
  expect between("due amount 3", "[bill]\ndue amount 3") fails Mismatch(:different_kinds)
  expect between(two_kinds, two_kinds.replace("due text", "words text")) fails e
    and "{e}" == "both layouts need the same note fields, in the same order"
}

test "no kind may get shorter, even if the others grow" {
  layout = "[header]\na text H\n[bill]\na text B\n[trailer]\na text T"
  (letter, kind) = each(("H", "header"), ("B", "bill"), ("T", "trailer"))
  from = layout.replace("H", "2").replace("B", "2").replace("T", "2")
  to = layout.replace(letter, "1").replace("H", "9").replace("B", "9").replace("T", "9")
  expect between(from, to) fails e
    and "{e}" == "the new layout's {kind} records are shorter than the old one's"
}

test "layouts have to have the same controls" {
  layout = "{two_kinds}\n[trailer]\na amount 1 counts=bill,note\nb amount 1"
  moved = layout.replace(" counts=bill,note", "") + each("", " counts=bill,note")
  changed =
    layout.replace("counts=bill,note", each("counts=bill", "counts=note,bill", "sums=bill.due"))
  for other in [moved, changed] {
    expect between(layout, other) fails Mismatch(:different_controls)
  }
}

test "a record has to have the whole of its ending" {
  layout = "a text 1\nending=crlf"
  expect converted(layout, layout, "a\r\n") == "a\r\n"
  expect converted(layout, layout, each("a \n", "a\r ", "a\n\r")) fails :bad_ending
}
