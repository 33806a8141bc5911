import ./model { keymap_of }

const bindings = """
  context Table: selection == table
  ctrl+t a -> crop when selection == image
  ctrl+t d r -> delete_row when selection == table
  ctrl+t ctrl+numpad1 -> heading
  """

fn at(keys: Str) -> Explorer {
  var explorer = Explorer {}
  explorer.go_to(strokes.parse_keys(keys))
  explorer
}

test "descending goes to a stroke that's in use, and ascending comes back" {
  loaded = keymap_of(bindings)
  selected = Selection.new(loaded.contexts)
  var explorer = at("ctrl+t")
  expect explorer.descend(loaded, selected) and explorer == at("ctrl+t d")
  expect explorer.descend(loaded, selected) and explorer == at("ctrl+t d r")
  expect not explorer.descend(loaded, selected) and explorer == at("ctrl+t d r")

  for _ in 0..3 { explorer.ascend() }
  expect explorer == at("ctrl+t")
}

test "skipping reaches every stroke in use, even one that isn't drawn" {
  loaded = keymap_of(bindings)
  selected = Selection.new(loaded.contexts)
  var explorer = at("ctrl+t b")
  in_use = explorer.strokes_in_use(loaded, selected)
  for expected in ["d", "ctrl+numpad1", "d"] {
    explorer.skip(in_use, is_forward: true)
    expect explorer.cursor.text() == expected
  }

  explorer.skip(in_use, is_forward: false)
  expect explorer == at("ctrl+t ctrl+numpad1")
}

test "the arrows reach every key that's drawn" {
  var reached: List<Text> = ["numpad1"], done = 0
  while done < reached.size {
    for direction in Direction.all {
      reached.push_unique(keyboard.key_beside(copy reached[done], direction))
    }

    done += 1
  }

  expect keyboard.keycaps.all(keycap => reached.has(keycap.key))
}
