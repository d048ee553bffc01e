import ./layout

test "a file that would grow past the largest size is refused" {
  conversion = Conversion(layout.parse("a text 1"), layout.parse("a text 1024"))
  most = geometry.max_file_size / 1024
  expect make_plan(most, conversion, 1).shape.new_file_size() == geometry.max_file_size
  expect make_plan(most + 1, conversion, 1) fails :no_space(_)
}
