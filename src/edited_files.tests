// A plain model of trying changes, which edits the files' text by hand and loads them again.
import random { Rng }
import ./binding_files
import ./changes { Changes }
import ./file_lines { BindingFile }
import ./keymap { Keymap, Source }
import ./model { Application, Binding, Line, When, World }
import ./samples

// A binding's line, and what it means.
pub data Written { text: Text, binding: Binding }

// A line of a file that has a binding, or had one, or a line of the file of new ones.
pub data Place { source: Source, before: Written?, after: Written? }

pub fn Place.is_changed(self) -> Bool { @before?.text != @after?.text }

// `at` is a position among the places.
pub type Step = add(text: Text) | rewrite(at: Size, text: Text) | remove(at: Size) | undo(at: Size)

pub fn make(step: Step, edit changes: Changes) {
  match step {
    :add(text) => changes.add(text)
    :rewrite(at, text) => changes.rewrite(at, text)
    :remove(at) => changes.remove(at)
    :undo(at) => changes.undo(at)
  }
}

pub data EditedFiles { application: Application, contexts: List<When>, places: List<Place> }

pub fn EditedFiles.new(application: Application, contexts: [When] = []) -> EditedFiles {
  var places = List<Place>()
  bindings = application.bindings()
  for file, lines in model.written(application.files) {
    for index, text in lines {
      if not text.contains("command") { continue }
      written = Written { text: text.trim(), binding: bindings[places.size] }
      source = Source { file: "{file}.keys", line: index + 1 }
      places.push(Place { source, before: written, after: written })
    }
  }

  EditedFiles { application, contexts: application.possible(contexts), places }
}

pub fn EditedFiles.positions_where(self, is_wanted: fn(Place) -> Bool) -> List<Size> {
  List.filled_by(@places.size, at => Size(at)).filter(at => is_wanted(@places[at]))
}

// Makes a change or undoes one, and returns what the program has to do to match.
pub fn EditedFiles.take_step(edit self, edit rng: Rng) -> Step {
  line = samples.random_line(edit rng)
  text = line.text(100 + rng.below(900))
  in_force = @positions_where(place => place.after is not none)
  changed = @positions_where(place => place.is_changed())
  kind = rng.below(8)
  if kind < 2 and rng.choice(changed) is some(at) {
    original = copy @places[at].before
    if kind == 0 or @places[at].after is none { return @undo(at) }
    typed_again = original else return @undo(at)
    @places[at].after = typed_again
    return :rewrite(at, " {typed_again.text}  ")
  }

  if kind < 6 and rng.choice(in_force) is some(at) {
    if kind < 4 {
      @places[at].after = none
      @close_gaps()
      return :remove(at)
    }

    @places[at].after = written_as(text, line, @places[at].before?.binding.priority else 0)
    return :rewrite(at, text)
  }

  source = Source { file: "new", line: 0 }
  @places.push(Place { source, before: none, after: written_as(text, line, 0) })
  @close_gaps()
  :add(text)
}

fn written_as(text: Str, line: Line, priority: Int) -> Written {
  Written { text: text.trim(), binding: Binding { keys: line.keys, when: line.when, priority } }
}

pub fn EditedFiles.undo(edit self, at: Size) -> Step {
  @places[at].after = copy @places[at].before
  @close_gaps()
  :undo(at)
}

fn EditedFiles.close_gaps(edit self) {
  @places.retain(place => place.before is not none or place.after is not none)
  for index, at in @positions_where(place => place.before is none) {
    @places[at].source.line = index + 1
  }
}

// A binding that was removed leaves a blank line.
pub fn EditedFiles.load(self) -> Keymap {
  var lines = model.written(@application.files), added = ""
  for place in @places {
    text = place.after?.text else ""
    if place.source.file.trim_suffix(".keys").to_int() is some(file) {
      lines[file][place.source.line - 1] = text
    } else {
      added.add("{text}\n")
    }
  }

  files = [model.contexts_file(@contexts)]
    + model.saved(@application.files, lines)
    + [BindingFile { name: "new", text: added }]
  binding_files.parse(files) catch e { panic("{e.problems}") }
}

// Returns the bindings in the files as they were, or else as they are now.
fn EditedFiles.bindings(self, is_now: Bool) -> List<(Text, Binding)> {
  @places.filter_map(place => {
    written = try if is_now { place.after } else { place.before }
    (place.source.text(), written.binding)
  })
}

// Each row of the Clashes tab is given as in "0.keys:3 hides new:1".
fn rows_among(bindings: [(Text, Binding)], worlds: [World]) -> List<Text> {
  var rows = List<Text>()
  for first, (this, a) in bindings {
    for second, (that, b) in bindings {
      if not b.keys.starts_with(a.keys) { continue }
      do_meet = worlds.any(world => world.meets(a.when) and world.meets(b.when))
      if not a.keys.starts_with(b.keys) {
        rows.push("{this} {if do_meet { "hides" } else { "starts" }} {that}")
      } else if do_meet and (a.priority, first) > (b.priority, second) {
        rows.push("{this} hides {that}")
      }
    }
  }

  rows.sorted()
}

pub fn EditedFiles.new_and_gone_rows(self) -> (List<Text>, List<Text>) {
  worlds = @application.worlds()
  (before, now) = (rows_among(@bindings(false), worlds), rows_among(@bindings(true), worlds))
  (now.filter(row => not before.has(row)), before.filter(row => not now.has(row)))
}

fn words_under_wins(placed: [(Text, Binding)], worlds: [World]) -> Map<Text, Text> {
  bindings = placed.map(it => it.1)
  var words = Map<Text, Text>()
  for id, (place, _) in placed { words[place] = model.standing(bindings, id, worlds) }
  words
}

// Each is given as in "0.keys:3 never always" or "new:1 new never".
pub fn EditedFiles.shifts_in(self, worlds: [World]) -> List<Text> {
  before = words_under_wins(@bindings(false), worlds)
  words_under_wins(@bindings(true), worlds).filter_map((place, word) => {
    was = before.get(place) else "new"
    if was == word { none } else { "{place} {was} {word}" }
  })
}

pub fn EditedFiles.slips(self) -> List<Text> {
  typed = @places.filter(place => place.is_changed()).filter_map(place => place.after?.binding.when)
  Set.of(typed.flat_map(when => @application.unmatched_in(when))).keys()
}
