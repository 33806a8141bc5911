// Turns a key that the terminal reports into a stroke.
import extra/tui { Key, Mods }
import ./strokes { Modifiers, Stroke }

// Returns none for a key that a binding file couldn't name.
pub fn stroke_of(key: Key, mods: Mods) -> Stroke? {
  var stroke = strokes.parse_stroke(name_of(key)) catch _ { return none }

  // A terminal often reports Shift only by the character that it typed.
  is_capital = key is :char(char) and char is 'A'..='Z'
  stroke.modifiers.shift = stroke.modifiers.shift or is_capital or mods.has_shift
  stroke.modifiers.ctrl = mods.has_ctrl
  stroke.modifiers.alt = mods.has_alt
  stroke.modifiers.cmd = mods.has_super
  stroke
}

// Returns another stroke that reaches the program as the same key, if there's one that it knows of.
pub fn other_stroke_of(key: Key, mods: Mods) -> Stroke? {
  modifiers = Modifiers {
    ctrl: mods.has_ctrl,
    alt: mods.has_alt,
    shift: mods.has_shift,
    cmd: mods.has_super,
  }

  // Many terminals send the same byte for Ctrl-/ as for Ctrl-_.
  if key == :char('_') and mods.has_ctrl { return Stroke { modifiers, key: "/" } }
  Stroke { modifiers, key: try name_on_pad(key) }
}

// A key of the number pad is reported as what it types, or with Num Lock off, as what it does.
table name_on_pad(key: Key) -> Str? {
  :char('0') or :insert    => "numpad0"
  :char('1') or :end       => "numpad1"
  :char('2') or :down      => "numpad2"
  :char('3') or :page_down => "numpad3"
  :char('4') or :left      => "numpad4"
  :char('5')               => "numpad5"
  :char('6') or :right     => "numpad6"
  :char('7') or :home      => "numpad7"
  :char('8') or :up        => "numpad8"
  :char('9') or :page_up   => "numpad9"
  :char('.') or :delete    => "numpad_decimal"
  :char('+')               => "numpad_add"
  :char('-')               => "numpad_subtract"
  :char('*')               => "numpad_multiply"
  :char('/')               => "numpad_divide"
  else                     => none
}

fn name_of(key: Key) -> Text {
  match key {
    :char(' ') => "space"
    :char(char) => "{char}"
    :function(number) => "f{number}"
    :enter => "enter"
    :tab => "tab"
    :backspace => "backspace"
    :escape => "escape"
    :up => "up"
    :down => "down"
    :left => "left"
    :right => "right"
    :home => "home"
    :end => "end"
    :page_up => "pageup"
    :page_down => "pagedown"
    :insert => "insert"
    :delete => "delete"
  }
}

test "a pressed key is spelled as a file would spell it" {
  expect stroke_of(:char('K'), :alt)?.text() == "alt+shift+k"
  expect stroke_of(:char('?'), :ctrl)?.text() == "ctrl+shift+/"
  expect stroke_of(:page_up, :super_shift)?.text() == "shift+cmd+pageup"
  expect stroke_of(:function(35), :plain) is none
}

test "each key that isn't a character has its own name" {
  keys: List<Key> = [
    :char(' '),
    :function(12),
    :enter,
    :tab,
    :backspace,
    :escape,
    :up,
    :down,
    :left,
    :right,
    :home,
    :end,
    :page_up,
    :page_down,
    :insert,
    :delete,
  ]
  expect strokes.spell(keys.filter_map(key => stroke_of(key, :plain)))
    == "space f12 enter tab backspace escape up down left right home end pageup pagedown insert delete"
}
