import ./model { keymap_of }
import ./samples { Sample }

test "bindings clash only if their conditions can be true together" {
  expect find_all(keymap_of("f1 -> a when dialog\nf1 -> b when selection == table"))
    == [Conflict { ahead: 1, behind: 0, is_clash: true }]
  expect find_all(
    keymap_of(
      each(
        "f1 -> a when dialog\nf1 -> b when not dialog",
        "f1 -> a when selection == image\nf1 -> b when selection == table",
        "f1 -> a when dialog\nf1 -> b when typing\nnever dialog and typing",
        "f1 a -> a\nf1 b -> b",
      )
    )
  ).is_empty()
}

test "a shortcut that starts a longer one is reported even if they never meet" {
  expect find_all(keymap_of("f1 x y -> long when dialog\nf1 -> short when not dialog"))
    == [Conflict { ahead: 1, behind: 0, is_clash: false }]
}

test "an example avoids a third binding if it can, and otherwise says so" {
  conflict = Conflict { ahead: 1, behind: 0, is_clash: true }
  expect example_of(keymap_of("f1 -> a\nf1 -> b\nf1 -> c when not x"), conflict)?.is_won_by_another
    == false
  expect example_of(keymap_of("f1 -> a\nf1 -> b\nf1 -> c"), conflict)?.is_won_by_another == true
}

test "the conflicts are those that the model finds" (sample: Sample) {
  application = sample.application()
  var expected = List<(Int, Int, Bool)>()
  (bindings, worlds) = (application.bindings(), application.worlds())
  for later, b in bindings {
    for earlier, a in bindings[..later] {
      (x, y) = (a.keys, b.keys)
      do_meet = worlds.any(world => world.meets(a.when) and world.meets(b.when))
      is_reported = if x.presses() == y.presses() {
        do_meet
      } else {
        x.starts_with(y) or y.starts_with(x)
      }

      if is_reported { expected.push((earlier, later, do_meet)) }
    }
  }

  found = find_all(application.load())
    .map(it => (min(it.ahead, it.behind), max(it.ahead, it.behind), it.is_clash))
  expect found.sorted() == expected.sorted()
}

test "conflicts on the same keys are listed together" {
  found = find_all(keymap_of("f2 -> a\nf1 -> b\nf2 -> c\nf1 -> d\nf2 -> e"))
  expect found.map(conflict => conflict.behind) == [1, 0, 0, 2]
}
