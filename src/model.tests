// A slow, plain model of a small application, which tries every situation and presses the keys one
// at a time. The program gets the same application as text, so a comparison covers the parser too.
import ./binding_files { BindingFile }
import ./keymap { Keymap }

pub type Selection = nothing | table | image | other
pub data World { dialog: Bool, locked: Bool, selection: Selection }

pub type Atom = dialog | locked | selected | table | image
pub data Literal { atom: Atom, is_wanted: Bool }
pub type When = one(Literal) | both(Literal, Literal) | either(Literal, Literal)

// With so few keys, sequences often overlap.
pub type Press = j | k
pub data Sequence { first: Press, second: Press?, third: Press? }

pub data Line { keys: Sequence, when: When?, is_urgent: Bool }
pub type Lines = List<Line> where it.size <= 8
pub data Application { lines: Lines, never_both: (Atom, Atom)? }

table Atom.text(self) -> Str {
  :dialog   => "dialog"
  :locked   => "locked"
  :selected => "selection"
  :table    => "selection == table"
  :image    => "selection == image"
}

fn Literal.text(self) -> Text {
  if @is_wanted { @atom.text() } else { "not {@atom.text()}" }
}

pub fn When.text(self) -> Text {
  match self {
    :one(a) => a.text()
    :both(a, b) => "{a.text()} and {b.text()}"
    :either(a, b) => "{a.text()} or {b.text()}"
  }
}

fn World.has(self, atom: Atom) -> Bool {
  match atom {
    :dialog => @dialog
    :locked => @locked
    :selected => @selection != :nothing
    :table => @selection == :table
    :image => @selection == :image
  }
}

pub fn World.meets(self, when: When?) -> Bool {
  match when else return true {
    :one(a) => @has(a.atom) == a.is_wanted
    :both(a, b) => @has(a.atom) == a.is_wanted and @has(b.atom) == b.is_wanted
    :either(a, b) => @has(a.atom) == a.is_wanted or @has(b.atom) == b.is_wanted
  }
}

// Each press is one letter, as in "jkj".
pub fn Sequence.letters(self) -> Text {
  "{@first.name}{@second?.name else ""}{@third?.name else ""}"
}

pub fn Sequence.text(self) -> Text { @letters().char_list().map(letter => "{letter}").join(" ") }

pub fn Application.worlds(self) -> List<World> {
  var worlds = List<World>()
  for dialog in [false, true] {
    for locked in [false, true] {
      for selection in Selection.all { worlds.push(World { dialog, locked, selection }) }
    }
  }

  worlds.filter(world => not (@never_both is some((a, b)) and world.has(a) and world.has(b)))
}

// Returns the line whose command runs.
pub fn Application.press(self, keys: Sequence, world: World) -> Size? {
  letters = keys.letters()
  for count in 1..=letters.size {
    for is_urgent in [true, false] {
      for at, line in reverse @lines {
        if line.is_urgent == is_urgent
            and line.keys.letters() == letters[..count]
            and world.meets(line.when) {
          return at
        }
      }
    }
  }

  none
}

// Reads an example situation, as the program words it.
pub fn world_from(words: Str) -> World {
  selection: Selection = if words.contains("selection is table") {
    :table
  } else if words.contains("selection is image") {
    :image
  } else if words.contains("selection") {
    :other
  } else {
    :nothing
  }

  World {
    dialog: words.contains("dialog is on"),
    locked: words.contains("locked is on"),
    selection,
  }
}

// The keymap has those of the contexts that can happen, each named by its position.
pub fn Application.load(self, contexts: [When] = []) -> Keymap {
  var text = ""
  if @never_both is some((a, b)) { text.add("never {a.text()} and {b.text()}\n") }
  for at, context in contexts {
    if @worlds().any(world => world.meets(context)) { text.add("context {at}: {context.text()}\n") }
  }

  for at, line in @lines {
    text.add("priority {if line.is_urgent { 1 } else { 0 }}\n{line.keys.text()} -> command{at}")
    text.add(if line.when is some(when) { " when {when.text()}\n" } else { "\n" })
  }

  binding_files.parse([BindingFile { name: "model.keys", text }]) catch e { panic("{e.mistakes}") }
}

pub fn keymap_of(text: Str) -> Keymap {
  binding_files.parse([BindingFile { name: "a.keys", text }]) catch e { panic("{e.mistakes}") }
}
