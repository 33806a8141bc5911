import ./conditions { Situation }
import ./keyboard
import ./model { Sequence, When, keymap_of, press, world_from }
import ./samples { Sample }
import ./selection { Contexts }

// Returns a page's lines, with the file's contexts selected.
fn lines_about(subject: Subject, text: Str) -> List<Text> {
  loaded = keymap_of(text)
  selected = Selection.new(loaded.contexts)
  found = conflicts.find_all(loaded)
  page = about(subject, Sources { keymap: loaded, conflicts: found, selected })
  page.entries
    .flat_map(entry => entry.lines)
    .map(line => "{line.label?.trim() else ""}|{line.text}")
}

const crowded = """
  context Table: selection == table
  context Image: selection == image
  context Idle: not selection
  ctrl+d -> duplicate when selection
  ctrl+d -> fill when selection == table
  ctrl+d x -> debug when not selection
  """

test "a binding's page says where it wins, what hides it, and what's free nearby" {
  expect lines_about(:binding(0), crowded) == [
    "When|selection",
    "Keys|ctrl+d",
    "From|a.keys:4, with priority 0",
    "|Where it wins",
    "Table|never wins",
    "|hidden by fill when selection == table",
    "Image|wins whenever it's active",
    "Idle|isn't active",
    "|Clashes and shared starts, in any context",
    "Is outranked by|fill on ctrl+d (a.keys:5)",
    "for example|selection is table, and all else is off",
    "|There fill runs, as it was loaded later.",
    "Is the start of|debug on ctrl+d x (a.keys:6)",
    "|They're never active together, so neither hides the other.",
    "|Nearby, and free in every selected context",
    "|ctrl+s  ·  ctrl+f  ·  ctrl+e  ·  ctrl+x  ·  ctrl+c  ·  ctrl+shift+d  ·  ctrl+alt+d  ·  ctrl+cmd+d",
  ]
}

test "a binding that can never be active says so" {
  expect lines_about(:binding(0), "context A: a\nf1 -> x when b and not b")
    .has("|Its condition can never be true.")
}

test "an example says when a fact needs a value that no file names" {
  expect lines_about(:binding(0), "context A: a\nf1 -> x when mode\nf1 -> y when mode != edit")
    .has("for example|mode has an unnamed value, and all else is off")
}

test "each example, read back from its words, plays out in the model" (sample: Sample) {
  application = sample.application()
  (loaded, bindings) = (application.load(), application.bindings())
  for conflict in conflicts.find_all(loaded).filter(it => it.is_clash) {
    [example, outcome] =
      example_lines(loaded, conflict, selection.everything()) else panic("a clash has no example")
    (ahead, behind) = (bindings[conflict.ahead], bindings[conflict.behind])
    world = world_from(example.text)
    expect application.worlds().has(world) and world.meets(ahead.when) and world.meets(behind.when)

    runs = press(bindings, behind.keys, world) else panic("nothing runs")
    expect runs != conflict.behind
    expect outcome.text.starts_with(
      if runs == conflict.ahead { "There command{runs} runs" } else { "Wherever" }
    )
  }
}

test "an example for some contexts plays out in one of them" (
  sample: Sample,
  first: When,
  second: When,
) {
  application = sample.application()
  (loaded, bindings) = (application.load([first, second]), application.bindings())
  selected = Selection.new(Contexts.of(loaded.contexts) else return)
  worlds = application.worlds_in([first, second])
  for conflict in conflicts.find_all(loaded).filter(it => it.is_clash) {
    (ahead, behind) = (bindings[conflict.ahead], bindings[conflict.behind])
    shared = worlds.filter(world => world.meets(ahead.when) and world.meets(behind.when))
    lines = example_lines(loaded, conflict, selected)
    if shared.is_empty() {
      expect lines is [reason] and reason.text.starts_with("They meet only outside")
      continue
    }

    [example, outcome] = lines else panic("a clash has no example")
    world = world_from(example.text)
    expect shared.has(world)
    if shared.any(it => press(bindings, behind.keys, it) == conflict.ahead) {
      expect press(bindings, behind.keys, world) == conflict.ahead
      expect outcome.text.starts_with("There command{conflict.ahead} runs")
    } else {
      expect outcome.text.starts_with("Wherever they meet in the selected contexts,")
    }
  }
}

fn keys_lines(keys: Str, text: Str) -> List<Text> {
  lines_about(:keys(strokes.parse_keys(keys)), text)
}

test "a key's page says what wins in each context" {
  expect keys_lines("ctrl+d", crowded + "\ncontext Open: not dialog").first_items(15) == [
    "|A complete shortcut that conflicts with another.",
    "|It's bound by itself, and is also the start of 1 longer shortcut.",
    "|What wins",
    "Table|fill when selection == table",
    "Image|duplicate when selection",
    "Idle|waits for another key",
    "Open|fill when selection == table",
    "|or else duplicate when selection",
    "|or else waits for another key",
    "|On these keys, in any context",
    "ctrl+d|fill when selection == table",
    "ctrl+d|duplicate when selection",
    "|On longer sequences, in any context",
    "ctrl+d x|debug when not selection",
    "|Nearby, and free in every selected context",
  ]
}

test "a sequence that starts with a shortcut isn't free" {
  lines = keys_lines("ctrl+d y", crowded)
  expect lines[0] == "|Not free, since it starts with a complete shortcut."
  expect lines.has("Image|duplicate when selection, already at ctrl+d") and lines.has("Idle|free")
}

test "a page says so if no key nearby is free" {
  var text = "context A: a\n"
  for stroke in keyboard.strokes_near(Stroke { key: "numpad1" }) {
    text.add("{stroke.text()} -> x\n")
  }

  expect keys_lines("numpad1", text).last() == "|Nothing is free."
}

test "a shared start is reported even on a key that's free in the selected contexts" {
  expect keys_lines("f1", "context Calm: not busy\nf1 -> a when busy\nf1 x -> b when busy")
      .first_items(2)
    == [
      "|Free in every selected context.",
      "|It's bound by itself, and is also the start of 1 longer shortcut.",
    ]
}

test "the first outcome that applies is what the model does" (
  sample: Sample,
  context: When,
  keys: Sequence,
) {
  application = sample.application()
  loaded = application.load([context])
  selected = Selection.new(Contexts.of(loaded.contexts) else return)
  page =
    keys_page(strokes.parse_keys(keys.text()), Sources { keymap: loaded, conflicts: [], selected })
  start = page.entries.find_where(entry => entry.lines[0].label == selected.contexts[0].name)
    else panic("no context")
  outcomes = page.entries[start..].split_where(entry => entry.lines[0].tone == :heading)[0]

  bindings = application.bindings()
  var seen = Set<Size>()
  for world in application.worlds_in([context]) {
    is_waiting =
      bindings.any(binding => binding.keys.starts_with(keys) and world.meets(binding.when))
    at = outcomes.find_where(entry => match entry.link {
      some(:binding(id)) => world.meets(bindings[id].when)
      else => entry.lines[0].text.contains("waits") == is_waiting
    }) else panic("no outcome applies")

    expect outcomes[at].link == press(bindings, keys, world).map(id => Subject.binding(id))
    seen.add(at)
  }

  expect seen.size == outcomes.size
}

// Returns the entries from the one with this label, up to the next with a label or a heading.
fn Page.group(self, label: Str) -> List<Entry> {
  start = @entries.find_where(entry => entry.lines[0].label == label) else panic("no {label}")
  rest = @entries[start + 1..].split_where(entry => entry.lines[0].label != "")[0]
  [@entries[start]] + rest
}

test "a binding's page says what the model runs in its place, in each context" (
  sample: Sample,
  first: When,
  second: When,
  choice: u8,
) {
  application = sample.application()
  (loaded, bindings) = (application.load([first, second]), application.bindings())
  selected = Selection.new(Contexts.of(loaded.contexts) else return)
  if bindings.is_empty() { return }
  id = choice % bindings.size
  page = binding_page(id, Sources { keymap: loaded, conflicts: [], selected })

  for at, context in application.possible([first, second]) {
    runs = Set.of(
      application.worlds_in([context])
        .filter(world => world.meets(bindings[id].when))
        .map(world => press(bindings, bindings[id].keys, world) else panic("nothing runs"))
    )
    hiders = runs.keys().filter(other => other != id).sorted()
    verdict = match (runs.has(id), hiders.is_empty()) {
      (true, true) => "wins whenever it's active"
      (true, false) => "wins sometimes"
      (false, false) => "never wins"
      (false, true) => "isn't active"
    }

    group = page.group("C{at}")
    expect group.map(entry => entry.lines[0].text)
      == [verdict] + hiders.map(other => {
        condition = if bindings[other].when is some(when) { " when {when.text()}" } else { "" }
        "hidden by command{other}{condition}"
      })

    expect group[1..].map(entry => entry.link) == hiders.map(other => some(Subject.binding(other)))
  }
}

test "both kinds of page answer for each selected context, and offer only keys that none uses" (
  sample: Sample,
  wanted: List<When>,
  keys: Sequence,
) {
  application = sample.application()
  contexts = application.possible(wanted.first_items(8))
  (loaded, bindings) = (application.load(contexts), application.bindings())
  selected = Selection.new(Contexts.of(loaded.contexts) else return)
  sources = Sources { keymap: loaded, conflicts: [], selected }

  page = about(:keys(strokes.parse_keys(keys.text())), sources)
  for at, context in contexts {
    is_free = model.mark(bindings, keys, application.worlds_in([context])) == :free
    expect (page.group("C{at}").map(entry => entry.lines[0].text) == ["free"]) == is_free
  }

  worlds = application.worlds_in(contexts)
  taken = bindings
    .filter(binding => worlds.any(world => world.meets(binding.when)))
    .map(binding => "{binding.keys.text()} ")
  var pages: List<Page> = [page]
  if not bindings.is_empty() { pages.push(about(:binding(bindings.size - 1), sources)) }
  for each_page in pages {
    expect each_page.entries
        .filter_map(entry => entry.lines[0].label)
        .filter(label => label.starts_with("C"))
      == selected.contexts.map(context => context.name)
    offered = each_page.entries[each_page.entries.size - 1].lines
    for offer in offered.flat_map(line => line.text.split_text("  ·  ").map(part => "{part}")) {
      expect not taken.any(used => used.starts_with("{offer} ") or "{offer} ".starts_with(used))
    }
  }
}

test "a conflict is put into the right words, from either side" (sample: Sample) {
  application = sample.application()
  (loaded, bindings) = (application.load(), application.bindings())
  for conflict in conflicts.find_all(loaded) {
    (ahead, behind) = (bindings[conflict.ahead], bindings[conflict.behind])
    (relation, inverse, reason) = if ahead.keys.text() != behind.keys.text() {
      ("Is the start of", "Starts with", "before the next key is pressed")
    } else if ahead.priority > behind.priority {
      ("Outranks", "Is outranked by", "as its priority is higher")
    } else {
      ("Outranks", "Is outranked by", "as it was loaded later")
    }

    lines = conflict_lines(loaded, conflict, selection.everything())
    expect lines[0].text.starts_with("command{conflict.ahead} on {ahead.keys.text()} (")
    expect lines[1].text.starts_with("command{conflict.behind} on {behind.keys.text()} (")
    expect lines[1].label == relation

    ending = lines[lines.size - 1].text
    expect ending.starts_with("They're never active together") != conflict.is_clash
    if ending.starts_with("There") {
      expect ending == "There command{conflict.ahead} runs, {reason}."
    }

    from_ahead = conflict_entry(conflict, conflict.ahead, loaded).lines
    from_behind = conflict_entry(conflict, conflict.behind, loaded).lines
    expect from_ahead[0].label == relation and from_ahead[0].text == lines[1].text
    expect from_behind[0].label == inverse and from_behind[0].text == lines[0].text
    expect from_ahead[1..] == lines[2..] and from_behind[1..] == lines[2..]
  }
}

// Returns a phrase for each fact that's on, in alphabetical order.
fn phrases_for(situation: Situation, keymap: Keymap) -> List<Text> {
  situation.settings
    .filter_map((fact, setting) => {
      alone = Situation { settings: Map.of_pairs([(fact, setting)]) }
      condition_text.describe(alone, keymap.names)
        .strip_suffix(", and all else is off")
        .map(it => "{it}")
    })
    .sorted()
}

test "an example has its whole situation, with the facts of the two conditions first" (
  sample: Sample,
) {
  application = sample.application()
  (loaded, bindings) = (application.load(), application.bindings())
  for conflict in conflicts.find_all(loaded) {
    example = conflicts.example_of(loaded, conflict) else continue
    phrases = phrases_for(example.situation, loaded)
    terms = [conflict.ahead, conflict.behind]
      .filter_map(id => bindings[id].when)
      .flat_map(when => when.terms())
    first = phrases.filter(phrase => terms.has(phrase.cut(' ').0))
    ordered = first + phrases.filter(phrase => not first.has(phrase))
    expect example_lines(loaded, conflict, selection.everything())[0].text
      == if ordered.is_empty() {
        "everything is off"
      } else {
        "{ordered.join(", ")}, and all else is off"
      }
  }
}
