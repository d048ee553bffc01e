// Unfinished conversions rely on this text staying the same from one release to the next.
test "a layout's description has all that affects its records" {
  text = "name text 3\ndue amount 8 sign=leading pad=spaces point=comma places=2\nending=crlf"
  expect describe(layout.parse(text)) == "name 3\ndue 8 2 comma leading spaces\ncrlf\n"
}

test "it has each kind's name and tag" {
  expect describe(layout.parse("[bill B]\ndue amount 3\n[note N]\nwords text 3"))
    == "[bill B]\ndue 3 0 implied unsigned zeros\nnothing\n[note N]\nwords 3\nnothing\n"
}

test "it has each control" {
  text =
    "[bill]\ndue amount 3\n[trailer]\nall amount 1 counts=bill,trailer\nowed amount 3 sums=bill.due"
  expect describe(layout.parse(text))
    .ends_with("nothing\ntrailer.all counts=bill,trailer\ntrailer.owed sums=bill.due\n")
}
