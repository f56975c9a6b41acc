type Ending = lf | cr_lf | cr

test "every line is read, with its number, however the lines end" (lines: List<(u8, Ending)>) {
  var text = "", expected = List<(Int, Text)>()
  for index, (kind, ending) in lines {
    // The blank line has a space, so that a CR before it and an LF after it aren't one ending.
    text += [" ", "# note", "line {index}", "  line {index}  # note"][kind % 4]
    text += match ending {
      :lf => "\n"
      :cr_lf => "\r\n"
      :cr => "\r"
    }

    if kind % 4 >= 2 { expected.push((index + 1, "line {index}")) }
  }

  var found = List<(Int, Text)>()
  expect read_lines(text, (number, content) => found.push((number, content))).is_empty()
  expect found == expected
}
