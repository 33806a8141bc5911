// A slow, plain model of a small application, which tries every situation and presses the keys one
// at a time. The program gets the same application as text, so a comparison covers the parser too.
import ./binding_files
import ./file_lines { BindingFile }
import ./free_keys { Usage }
import ./keymap { Keymap }

// One fact begins like a keyword, and all of them share their values.
pub type Fact = dialog | selection | notes
pub type Value = table | image
pub type State = off | unnamed | table | image
pub data World { states: [State; 3] }

pub type When =
  | on(Fact)
  | equals(Fact, Value)
  | differs(Fact, Value)
  | opposite(When)
  | both(When, When)
  | either(When, When)
  | in_parentheses(When)

// With so few strokes, sequences often overlap. The first spelling is the one that's shown.
pub table Press | spellings: List<Text> {
  plain         | ["j", "J"]
  with_ctrl     | ["ctrl+j", "Control+J", "CTRL+j"]
  shifted       | ["ctrl+shift+/", "ctrl+?", "shift+control+/", "Shift+Ctrl+?"]
  named         | ["alt+cmd+escape", "meta+option+Esc", "Alt+Win+ESCAPE", "super+alt+esc"]
}

pub data Sequence { first: Press, second: Press?, third: Press? }

pub type Priority = Int where -1 <= it <= 2

// `priority` is written on a line above the binding. `style` chooses its spelling and its layout.
pub data Line { priority: Priority?, keys: Sequence, when: When?, style: u8 }
pub type Lines = List<Line> where it.size <= 8
pub type Rule = always(When) | forbids(When)

pub table Ending | text: Str {
  lf             | "\n"
  cr_lf          | "\r\n"
  cr             | "\r"
}

pub data File { lines: Lines, rule: Rule?, ending: Ending, has_byte_order_mark: Bool }
pub type Files = List<File> where it.size <= 4

// Files whose rules leave nothing possible are refused, which binding_files.tests covers.
pub data Application { files: Files } where not worlds_allowed_by(files).is_empty()

pub data Binding { keys: Sequence, when: When?, priority: Int }

// Has just the parentheses that it needs, apart from those of `in_parentheses`.
pub fn When.text(self) -> Text {
  match self {
    :on(fact) => fact.name
    :equals(fact, value) => "{fact.name} == {value.name}"
    :differs(fact, value) => "{fact.name} != {value.name}"
    :opposite(a) => if a is :both(_, _) { "not ({a.text()})" } else { "not {a.operand()}" }
    :both(a, b) => "{a.operand()} and {b.operand()}"
    :either(a, b) => "{a.text()} or {b.text()}"
    :in_parentheses(a) => "( {a.text()} )"
  }
}

fn When.operand(self) -> Text {
  if self is :either(_, _) { "({@text()})" } else { @text() }
}

// Returns its facts, and its comparisons as in "dialog == table".
pub fn When.terms(self) -> List<Text> {
  match self {
    :on(fact) => [fact.name]
    :equals(fact, value) | :differs(fact, value) => [fact.name, "{fact.name} == {value.name}"]
    :opposite(a) | :in_parentheses(a) => a.terms()
    :both(a, b) | :either(a, b) => a.terms() + b.terms()
  }
}

pub fn World.meets(self, when: When?) -> Bool {
  match when else return true {
    :on(fact) => @states[Int(fact)] != :off
    :equals(fact, value) => @states[Int(fact)].name == value.name
    :differs(fact, value) => @states[Int(fact)].name != value.name
    :opposite(a) => not @meets(a)
    :both(a, b) => @meets(a) and @meets(b)
    :either(a, b) => @meets(a) or @meets(b)
    :in_parentheses(a) => @meets(a)
  }
}

pub fn worlds_allowed_by(files: [File]) -> List<World> {
  var worlds = List<World>()
  for a in State.all {
    for b in State.all {
      for c in State.all { worlds.push(World { states: [a, b, c] }) }
    }
  }

  worlds.filter(world => files.all(file => match file.rule else return true {
    :always(when) => world.meets(when)
    :forbids(when) => not world.meets(when)
  }))
}

pub fn Application.worlds(self) -> List<World> { worlds_allowed_by(@files) }

pub fn Application.worlds_in(self, contexts: [When]) -> List<World> {
  @worlds().filter(world => contexts.any(context => world.meets(context)))
}

pub fn Sequence.presses(self) -> List<Press> {
  var presses: List<Press> = [@first]
  if @second is some(press) { presses.push(press) }
  if @third is some(press) { presses.push(press) }
  presses
}

pub fn Sequence.text(self, style: Size = 0) -> Text {
  @presses().map(press => press.spellings[style % press.spellings.size]).join(" ")
}

// A sequence starts with itself too.
pub fn Sequence.starts_with(self, start: Sequence) -> Bool {
  @presses().first_items(start.presses().size) == start.presses()
}

// The one at position 3 has the command "command3".
pub fn Application.bindings(self) -> List<Binding> {
  var bindings = List<Binding>()
  for file in @files {
    var priority = 0
    for line in file.lines {
      priority = line.priority else priority
      bindings.push(Binding { keys: line.keys, when: line.when, priority })
    }
  }

  bindings
}

// Returns the context's facts and comparisons that no binding or rule has, each of them once.
pub fn Application.unmatched_in(self, context: When) -> List<Text> {
  var terms = Set.of(context.terms()).keys()
  for when in @bindings().filter_map(binding => binding.when) {
    terms.retain(term => not when.terms().has(term))
  }

  for file in @files {
    if file.rule is some(:always(when) | :forbids(when)) {
      terms.retain(term => not when.terms().has(term))
    }
  }

  terms
}

// Returns the position of the binding whose command runs.
pub fn press(bindings: [Binding], keys: Sequence, world: World) -> Size? {
  presses = keys.presses()
  for count in 1..=presses.size {
    var best: Size? = none
    for at, binding in bindings {
      if world.meets(binding.when) and binding.keys.presses() == presses[..count] {
        if best is some(rival) and bindings[rival].priority > binding.priority { continue }
        best = at
      }
    }

    if best is not none { return best }
  }

  none
}

// Returns the last word of the binding's row on the Commands tab.
pub fn standing(lines: [Binding], id: Size, worlds: [World]) -> Str {
  active = worlds.filter(world => world.meets(lines[id].when))
  match active.count(world => press(lines, lines[id].keys, world) == id) {
    _ if active.is_empty() => "inactive"
    0 => "never"
    count if count == active.size => "always"
    else => "sometimes"
  }
}

// Returns what the keyboard should show for the keys, if these are the selected contexts' worlds.
pub fn mark(bindings: [Binding], keys: Sequence, worlds: [World]) -> Usage {
  var is_exact = false, is_start = false, is_hidden = false, used = Set<Usage>()
  for at, binding in bindings {
    place: Usage = match (binding.keys.starts_with(keys), keys.starts_with(binding.keys)) {
      (true, true) => :bound
      (true, false) => :leads_on
      (false, true) => :cut_short
      (false, false) => continue
    }

    if place == :bound { is_exact = true }
    if place == :leads_on { is_start = true }
    for world in worlds.filter(world => world.meets(binding.when)) {
      used.add(place)
      if place == :bound and press(bindings, keys, world) != at { is_hidden = true }
    }
  }

  if used.is_empty() { return :free }
  if is_hidden or (is_exact and is_start) { return :conflict }
  [Usage.bound, :leads_on].first_where(place => used.has(place)) else :cut_short
}

// Whether a pair keeps its row on the Clashes tab, if these are the ticked contexts' worlds.
pub fn is_shown(this: Binding, that: Binding, worlds: [World]) -> Bool {
  this.keys.presses() != that.keys.presses()
    or worlds.any(world => world.meets(this.when) and world.meets(that.when))
}

// Reads an example situation, as the program words it.
pub fn world_from(words: Str) -> World {
  var world = World { states: [:off; 3] }
  if words == "everything is off" { return world }
  listed = words.strip_suffix(", and all else is off") else panic("can't read {words}")
  for part in listed.split_text(", ") {
    (name, rest) = part.cut(' ')
    fact = Fact.from_name(name) else panic("can't read {words}")
    world.states[Int(fact)] = match rest else "" {
      "is table" => :table
      "is image" => :image
      "is on" | "has an unnamed value" => :unnamed
      else => panic("can't read {words}")
    }
  }

  world
}

pub fn Line.text(self, number: Int) -> Text {
  (indent, arrow, comment) = match @style / 4 % 3 {
    0 => ("", " -> ", "")
    1 => ("\t", "->", " // j -> nothing when notes")
    else => ("  ", "\t->  ", "  ")
  }

  condition = if @when is some(when) { " when {when.text()}" } else { "" }
  "{indent}{@keys.text(@style)}{arrow}command{number}{condition}{comment}"
}

// Returns the lines of each file.
pub fn written(files: [File]) -> List<List<Text>> {
  var written_files = List<List<Text>>(), number = 0
  for file in files {
    var lines = List<Text>()
    for line in file.lines {
      if line.style % 5 == 1 { lines.extend(["", "// j -> nothing"]) }
      if line.priority is some(priority) { lines.push("priority {priority}") }
      lines.push(line.text(number))
      number += 1
    }

    if file.rule is some(:always(when)) { lines.push("always {when.text()}") }
    if file.rule is some(:forbids(when)) { lines.push("never {when.text()}") }
    written_files.push(lines)
  }

  written_files
}

// The file at position 2 is named "2.keys".
pub fn saved(files: [File], lines: [List<Text>]) -> List<BindingFile> {
  List.filled_by(files.size, at => BindingFile {
    name: "{at}.keys",
    text: "{if files[at].has_byte_order_mark { "\u{feff}" } else { "" }}"
      + lines[at].join(files[at].ending.text),
  })
}

pub fn Application.possible(self, contexts: [When]) -> List<When> {
  contexts.filter(context => not @worlds_in([context]).is_empty())
}

// The keymap has those of the contexts that can happen, named "C0", "C1" and so on, and then the
// suffix.
pub fn Application.load(self, contexts: [When] = [], suffix: Str = "") -> Keymap {
  files = [contexts_file(@possible(contexts), suffix)] + saved(@files, written(@files))
  binding_files.parse(files) catch e { panic("{e.problems}") }
}

pub fn contexts_file(contexts: [When], suffix: Str = "") -> BindingFile {
  var text = ""
  for at, context in contexts { text.add("context C{at}{suffix}: {context.text()}\n") }
  BindingFile { name: "contexts.keys", text }
}

pub fn keymap_of(text: Str) -> Keymap {
  binding_files.parse([BindingFile { name: "a.keys", text }]) catch e { panic("{e.problems}") }
}
