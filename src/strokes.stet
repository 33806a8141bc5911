// Keys as binding files spell them. Every way to spell a stroke gives the same value, so that two
// teams can't take one key under different names.
import unicode

pub table Modifier | other_names: List<Text> {
  ctrl             | ["control"]
  alt              | ["option"]
  shift            | []
  cmd              | ["command", "meta", "super", "win"]
}

pub data Modifiers { ctrl: Bool = false, alt: Bool = false, shift: Bool = false, cmd: Bool = false }

// One press of a key. A shortcut is a sequence of these.
pub data Stroke { modifiers: Modifiers = Modifiers {}, key: Text }

// Why some text that a person wrote can't be read.
pub data Mistake { message: Text }

pub fn Modifiers.has(self, modifier: Modifier) -> Bool {
  match modifier {
    :ctrl => @ctrl
    :alt => @alt
    :shift => @shift
    :cmd => @cmd
  }
}

pub fn Modifiers.set(edit self, modifier: Modifier, is_held: Bool) {
  match modifier {
    :ctrl => @ctrl = is_held
    :alt => @alt = is_held
    :shift => @shift = is_held
    :cmd => @cmd = is_held
  }
}

// Returns a text such as "ctrl+shift+", which is empty if none is held.
pub fn Modifiers.text(self) -> Text {
  Modifier.all.filter(it => @has(it)).map(it => "{it.name}+").join("")
}

pub fn Stroke.text(self) -> Text { @modifiers.text() + @key }

pub fn spell(keys: [Stroke]) -> Text { keys.map(stroke => stroke.text()).join(" ") }

// On a US keyboard, each symbol in the first is typed by Shift and the one below it.
const shifted_symbols = "~!@#$%^&*()_+\{}|:\"<>?"
const plain_symbols = "`1234567890-=[]\\;',./"

const editing_keys: List<Text> = [
  "escape", "enter", "tab", "space", "backspace", "insert", "delete",
]

const moving_keys: List<Text> = ["home", "end", "pageup", "pagedown", "up", "down", "left", "right"]

const named_keys: List<Text> = editing_keys
  + moving_keys
  + List.filled_by(24, n => "f{n + 1}")
  + List.filled_by(10, n => "numpad{n}")
  + ["add", "subtract", "multiply", "divide", "decimal"].map(name => "numpad_{name}")

table usual_name(name: Str) -> Str {
  "esc"    => "escape"
  "return" => "enter"
  "bksp"   => "backspace"
  "ins"    => "insert"
  "del"    => "delete"
  "pgup"   => "pageup"
  "pgdn"   => "pagedown"
  else     => name
}

pub fn parse_stroke(written: Str) -> Stroke {
  lowered = unicode.nfc(unicode.lower(written))
  var modifiers = Modifiers {}, rest: Str = lowered

  // A + that's left by itself is the key.
  while rest != "+" and rest.cut('+') is (name, some(after)) {
    modifier = Modifier.all.first_where(it => it.name == name or it.other_names.has(name))
      else fail Mistake { message: "in '{written}', expected ctrl, alt, shift or cmd before a +" }
    modifiers.set(modifier, true)
    rest = after
  }

  if rest.size == 1 and shifted_symbols.find(rest[0]) is some(at) {
    modifiers.shift = true
    return Stroke { modifiers, key: plain_symbols[at..at + 1] }
  }

  key = usual_name(rest)
  is_character = key.char_list() is [char]
    and unicode.is_printable(char)
    and not unicode.is_default_ignorable(char)
  if not is_character and not named_keys.has(key) {
    fail Mistake { message: "'{written}' doesn't name a key" }
  }

  Stroke { modifiers, key }
}

// Reads strokes that are separated by spaces, such as "ctrl+k ctrl+s".
pub fn parse_keys(written: Str) -> List<Stroke> { written.words().map(word => parse_stroke(word)) }
