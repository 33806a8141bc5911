import ./model { Application, keymap_of, world_from }

// Returns a page's lines, with the file's contexts selected.
fn lines_about(subject: Subject, text: Str) -> List<Text> {
  loaded = keymap_of(text)
  selected = Selected.of(loaded.contexts) else panic("the file needs a context")
  found = conflicts.find_all(loaded)
  page = about(subject, Sources { keymap: loaded, conflicts: found, selected })
  page.entries.flat_map(entry => entry.lines).map(line => "{line.label.trim()}|{line.text}")
}

const crowded = """
  context Table: selection == table
  context Image: selection == image
  context Idle: not selection
  ctrl+d -> duplicate when selection
  ctrl+d -> fill when selection == table
  ctrl+d x -> debug when not selection
  """

test "a binding's page says where it wins, what hides it, and what's free nearby" {
  expect lines_about(:binding(0), crowded) == [
    "When|selection",
    "From|a.keys:4, with priority 0",
    "|Where it wins",
    "Table|never wins",
    "|hidden by fill when selection == table",
    "Image|wins whenever it's active",
    "Idle|isn't active",
    "|Clashes and shared starts, in any context",
    "Is outranked by|fill on ctrl+d (a.keys:5)",
    "for example|selection is table, and all else is off",
    "|There fill runs, as it was loaded later.",
    "Is the start of|debug on ctrl+d x (a.keys:6)",
    "|They're never active together, so neither hides the other.",
    "|Nearby, and free in every selected context",
    "|ctrl+s  ·  ctrl+f  ·  ctrl+e  ·  ctrl+x  ·  ctrl+c  ·  ctrl+shift+d  ·  ctrl+alt+d  ·  ctrl+cmd+d",
  ]
}

test "a binding that can never be active says so" {
  expect lines_about(:binding(0), "context A: a\nf1 -> x when b and not b")
    .has("|Its condition can never be true.")
}

test "an example says when a fact needs a value that no file names" {
  expect lines_about(:binding(0), "context A: a\nf1 -> x when mode\nf1 -> y when mode != edit")
    .has("for example|mode has an unnamed value, and all else is off")
}

test "each example, read back from its words, plays out in the model" (application: Application) {
  loaded = application.load()
  for conflict in conflicts.find_all(loaded).filter(it => it.is_clash) {
    [example, outcome] = example_lines(loaded, conflict) else panic("a clash has no example")
    (ahead, behind) = (application.lines[conflict.ahead], application.lines[conflict.behind])
    world = world_from(example.text)
    expect application.worlds().has(world) and world.meets(ahead.when) and world.meets(behind.when)

    runs = application.press(behind.keys, world) else panic("nothing runs")
    expect runs != conflict.behind
    expect outcome.text.starts_with(
      if runs == conflict.ahead { "There command{runs} runs" } else { "Wherever" }
    )
  }
}
