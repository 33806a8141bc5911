table Piece | text: Str {
  word      | "f1"
  slash     | "/"
  comment   | "//"
  space     | " "
  tab       | "\t"
  lf        | "\n"
  cr        | "\r"
  next_line | "\u{85}"
  separator | "\u{2028}"
  paragraph | "\u{2029}"
  accented  | "é"
}

// Reads a character at a time, and returns each line's number and what it has before any comment.
fn plainly_read(text: Str) -> List<(Int, Text)> {
  chars = text.char_list()
  var lines: List<Text> = [""], is_comment = false, previous = ' '
  for at, char in chars {
    if char is '\r' | '\n' | '\u{85}' | '\u{2028}' | '\u{2029}' {
      if previous != '\r' or char != '\n' { lines.push("") }
      is_comment = false
    } else {
      if previous.is_space() and char == '/' and chars.get(at + 1) == '/' { is_comment = true }
      if not is_comment { lines[lines.size - 1].push_char(char) }
    }

    previous = char
  }

  List.filled_by(lines.size, at => (at + 1, "{lines[at].trim()}")).filter(it => it.1 != "")
}

test "the lines are those that a plain reader finds" (pieces: List<Piece>) {
  text = pieces.map(piece => piece.text).join("")
  expect lines_in([BindingFile { name: "a.keys", text }]).map(it => (it.source.line, it.text))
    == plainly_read(text)
}
