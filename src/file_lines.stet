// Finds the lines of binding files that say something.
import ./keymap { Source }
import ./strokes { Mistake }

pub data BindingFile { name: Text, text: Text }

pub type Kind = binding | context | rule | priority

// `file` is a position among the files. `written` has the line's comment, and `text` doesn't.
// Neither has spaces around it.
pub data Line { file: Size, source: Source, kind: Kind, text: Text, written: Text }

// Any line that isn't something else has to be a binding, so none is passed over.
table kind_of(first_word: Str) -> Kind {
  "always" or "never" => :rule
  "context"           => :context
  "priority"          => :priority
  else                => :binding
}

spec fn comes_before(a: Line, b: Line) -> Bool {
  a.file < b.file or (a.file == b.file and a.source.line < b.source.line)
}

// Leaves out only the lines that are blank or just a comment.
pub fn lines_in(files: [BindingFile]) -> List<Line> {
  claim every at, file in files {
    every index, written in split_lines(file.text) {
      if line_from(written, at, file.name, index) is some(line) { result.has(line) }
    }
  }

  claim every later, line in result {
    every earlier in 0..later { comes_before(result[earlier], line) }
  }

  var lines = List<Line>()
  for at, file in files {
    for index, written in split_lines(file.text) {
      if line_from(written, at, file.name, index) is some(line) { lines.push(line) }
    }
  }

  lines
}

fn line_from(written: Str, file: Size, name: Str, index: Size) -> Line? {
  claim (result is none) == without_comment(written).trim().is_empty()
  claim if result is some(line) {
    line.file == file
      and line.source.file == name
      and line.source.line == index + 1
      and line.text == without_comment(written).trim()
      and line.written == written.trim()
  }

  text = without_comment(written).trim()
  if text.is_empty() { return none }
  source = Source { file: name, line: index + 1 }
  Line { file, source, kind: kind_of(split_word(text).0), text, written: written.trim() }
}

// Reads text that was typed as the line of a file at this place.
pub fn typed_line(text: Str, source: Source) -> Line {
  [written] = split_lines(text) else fail Mistake { message: "expected just one line" }
  line_from(written, 0, source.file, source.line - 1)
    else fail Mistake { message: "expected KEYS -> COMMAND" }
}

// Returns a paste without the blank lines around its one line of text.
pub fn pasted_line(text: Str) -> Text {
  // No line is lost, or joined to another.
  claim if succeeds {
    split_lines(text).filter(line => not line.is_blank())
      == [result].filter(line => not line.is_blank())
  }

  claim fails == (split_lines(text).count(line => not line.is_blank()) > 1)

  lines = split_lines(text)
  if lines is [only] { return only }
  match lines.filter(line => not line.is_blank()) {
    [] => ""
    [line] => line
    else => fail Mistake {
      message: "the paste has text on more than one line, so paste one binding at a time",
    }
  }
}

// A CR by itself ends a line too, as do Unicode's line endings, or a comment would swallow the
// bindings after it.
fn split_lines(text: Str) -> List<Text> {
  claim every line in result { not line.has('\n') and not line.has('\r') }

  var plain = text.trim_prefix("\u{feff}").replace("\r\n", "\n")
  for ending in ["\u{85}", "\u{2028}", "\u{2029}"] { plain = plain.replace(ending, "\n") }
  plain.split('\n').list().flat_map(line => line.split('\r').list()).map(line => "{line}")
}

// A // inside a word isn't a comment, since a command may hold a URL.
spec fn starts_comment(line: [u8], at: Int) -> Bool {
  0 <= at < line.size - 1
    and line[at] == '/'
    and line[at + 1] == '/'
    and (at == 0 or line[at - 1].is_space())
}

fn without_comment(line: Str) -> Str {
  claim result.is_prefix_of(line) and (result == line or starts_comment(line, result.size))
  claim every at in 0..result.size { not starts_comment(line, at) }

  for at in 0..line.size {
    if line.bytes[at..].starts_with("//") and (at == 0 or line[at - 1].is_space()) {
      return line[..at]
    }
  }

  line
}

// Returns the first word, and what follows it.
pub fn split_word(text: Str) -> (Str, Str) {
  trimmed = text.trim()
  end = trimmed.bytes.find_where(byte => byte.is_space()) else trimmed.size
  (trimmed[..end], trimmed[end..].trim())
}
