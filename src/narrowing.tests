import ./conditions
import ./keymap { Context }
import ./model { keymap_of }

test "a context that's never true has no clash" {
  keymap = keymap_of("f1 -> a\nf1 -> b")
  nowhere = Context { name: "", condition: conditions.any_of([]), written_condition: "" }
  expect narrow(keymap, Frozen.of(conflicts.find_all(keymap)), Selection.new([nowhere])).is_empty()
}
