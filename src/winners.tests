import ./conditions
import ./strokes
import ./model { Sequence, When, keymap_of, press }
import ./samples { Sample }

fn standings(text: Str) -> List<Standing> {
  loaded = keymap_of(text)
  List.filled_by(loaded.bindings.size, id => standing(loaded, id, conditions.anywhere()))
}

test "the later binding wins a tie, and a higher priority beats that" {
  expect standings("f1 -> a\nf1 -> b") == [:always_hidden, :always_wins]
  expect standings("priority 1\nf1 -> a when dialog\npriority 0\nf1 -> b")
    == [:always_wins, :sometimes_hidden]
}

test "a shorter shortcut runs first, whatever the priorities" {
  expect standings("f1 -> a\npriority 9\nf1 x -> b") == [:always_wins, :always_hidden]
}

test "two bindings can hide a third completely between them" {
  expect standings("f1 -> a\nf1 -> b when dialog\nf1 -> c when not dialog")
    == [:always_hidden, :always_wins, :always_wins]
}

test "a binding that the rules exclude hides nothing" {
  expect standings("never a and b\nf1 -> a\nf1 -> b when a and b") == [:always_wins, :inactive]
}

test "the winners are what the model runs" (sample: Sample, context: When, keys: Sequence) {
  application = sample.application()
  loaded = application.load([context])
  [selected] = loaded.contexts else return
  (bindings, worlds) = (application.bindings(), application.worlds_in([context]))

  runs = worlds.filter_map(world => press(bindings, keys, world))
  expect Set.of(winners_of(loaded, strokes.parse_keys(keys.text()), selected.condition))
    == Set.of(runs)

  for id, binding in bindings {
    results = worlds
      .filter(world => world.meets(binding.when))
      .map(world => press(bindings, binding.keys, world))
    expected: Standing = match results.count(result => result == id) {
      _ if results.is_empty() => :inactive
      0 => :always_hidden
      count if count == results.size => :always_wins
      else => :sometimes_hidden
    }

    expect standing(loaded, id, selected.condition) == expected
  }
}
