import ./sketches { sketch }

fn survey(line: Str) -> Survey {
  var whole = Survey.of_lines(line.size, 0, 1)
  whole.add(sketch([line]).rows[0].value, 0)
  whole
}

// Each character of a line fills a cell.
fn bases_of(lines: [Str]) -> List<Size?> {
  surveys = lines.map(line => survey(line.char_list().map(c => "{c}".repeat(cell_width)).join("")))
  choose(Dimensions { width: lines[0].size * cell_width, height: 1 }, surveys)
}

test "the most alike picture is the base, however long ago it came" {
  expect bases_of(["aaaa", "bbbb", "bbbc", "aaac"]) == [none, none, 1, 0]
}

test "a tie goes to white, and then to the latest picture" {
  expect bases_of(["a  ", "b  ", "ab ", "ac "]) == [none, none, 0, 2]
}

test "a cell's hash doesn't depend on where a long stretch began" {
  early = survey("a".repeat(640))
  late = survey("b".repeat(10) + "a".repeat(630))
  expect early.hashes[0] != late.hashes[0] and early.hashes[1..] == late.hashes[1..]
}
