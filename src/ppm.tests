expect decode("P6 2 1 255 abcdef").row(0) == [0x616263, 0x646566]
expect encode(decode("P6\n# a comment\n1 2\n255\n\n \tdef")) == "P6\n1 2\n255\n\n \tdef".bytes

expect decode(
  each("", "P3 1 1 255 1 2 3", "P6 1 1", "P6 #", "P6 1 1 255", "P6 -1 1 255 abc")
) fails :not_ppm

expect decode(each("P6 0 1 255 ", "P6 1 65536 255 abc")) fails :out_of_range
expect decode("P6 1 1 65535 aabbcc") fails :wrong_depth
expect decode(each("P6 1 1 255 ab", "P6 1 1 255 abcd", "P6 65535 65535 255 ")) fails :wrong_length

test "a picture reads back as it was written" (rows: [[Color; 3]; 2]) {
  var original = Picture.blank(Dimensions { width: 3, height: 2 })
  for y, row in rows { original.set_row(y, row) }
  expect decode(encode(original)) == original
}
