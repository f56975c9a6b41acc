// What bindings files and recordings have in common: numbered lines, with comments after a #.
import unicode

// Why a file was refused. A problem with the file as a whole has no line.
pub data Problem { line: Int?, message: Text }
pub data Refused { problems: List<Problem> }

// A mistake on the line that's being read, whose number the caller knows.
pub data Mistake { message: Text }

pub fn Mistake.new(message: Str) -> Mistake { Mistake { message } }

// Calls `read` with the number and the text of each line that isn't blank or a comment. Returns
// every mistake, so that a person can mend them all in one go.
pub fn read_lines(text: Str, read: fn(Int, Str) fails Mistake) -> List<Problem> {
  var problems = List<Problem>()
  unified = text.trim_prefix("\u{FEFF}").replace("\r\n", "\n").replace("\r", "\n")
  for index, line in unified.lines() {
    content = unicode.trim(line.cut('#').0)
    if content.is_empty() { continue }
    read(index + 1, content) catch mistake {
      problems.push(Problem { line: index + 1, message: mistake.message })
    }
  }

  problems
}
