import ./model { Sequence, When, keymap_of }
import ./samples { Sample }
import ./selection { Contexts }
import ./strokes { parse_keys, spell }

fn usage_of(keys: Str, text: Str) -> Usage {
  usage(keymap_of(text), parse_keys(keys), selection.everything())
}

fn offers(keys: Str, text: Str, count: Size) -> List<Text> {
  free_near(keymap_of(text), parse_keys(keys), selection.everything(), count)
    .map(found => spell(found))
}

test "a key is free only if it's unused in every selected context" {
  loaded = keymap_of("context A: mode == a\ncontext B: mode == b\nf1 -> help when mode == b")
  [a, b] = loaded.contexts else panic("expected two contexts")
  expect is_free(loaded, parse_keys("f1"), Selection.new([a]))
  expect not is_free(loaded, parse_keys("f1"), Selection.new([b]))
    and not is_free(loaded, parse_keys("f1"), Selection.new([a, b]))
}

test "each way to use a key is told apart" {
  expect usage_of("f2", "f1 -> a") == :free and usage_of("f1 y", "f1 x -> a") == :free
  expect usage_of("f1", "f1 -> a when x\nf1 -> b when not x") == :bound
  expect usage_of("f1", "f1 -> a when x\nf1 -> b") == :conflict
  expect usage_of("f1", "f1 -> a when x\nf1 x -> b when not x") == :conflict
  expect usage_of("f1", "f1 x -> a") == :leads_on
  expect usage_of("f1 x", "f1 -> a") == :cut_short
}

test "the nearest free keys come first, and none of them types text" {
  expect offers("ctrl+k", "ctrl+j -> a\nctrl+shift+k x -> b", 5)
    == ["ctrl+l", "ctrl+i", "ctrl+m", "ctrl+,", "ctrl+alt+k"]
  expect offers("numpad1", "", 2) == ["shift+numpad1", "alt+numpad1"]
}

test "the number pad types text too" {
  expect not offers("ctrl+{each("numpad1", "numpad_add")}", "", 16)
    .any(keys => keys.starts_with("numpad"))
}

test "if a start is taken, that stroke is changed" {
  expect offers("ctrl+k s", "ctrl+k -> a", 2) == ["ctrl+j s", "ctrl+l s"]
}

test "the first stroke is changed once the last has run out, and a middle one never is" {
  offered = offers("ctrl+k x numpad1", "ctrl+k x alt+numpad1 -> a\nctrl+j -> b", 16)
  expect offered[..14].all(keys => keys.starts_with("ctrl+k x ") and keys.ends_with("+numpad1"))
  expect not offered.has("ctrl+k x alt+numpad1")
  expect offered[14..] == ["ctrl+l x numpad1", "ctrl+i x numpad1"]
}

test "a key has the mark that the model gives it" (
  sample: Sample,
  first: When,
  second: When,
  keys: Sequence,
) {
  application = sample.application()
  loaded = application.load([first, second])
  selected = Selection.new(Contexts.of(loaded.contexts) else return)
  expect usage(loaded, parse_keys(keys.text()), selected)
    == model.mark(application.bindings(), keys, application.worlds_in([first, second]))
}

test "a shared start is marked if the contexts use either of its bindings" {
  loaded = keymap_of(
    "context A: mode == a\ncontext B: mode == b\nf1 -> a when mode == a\nf1 x -> b when mode == b"
  )
  expect usage(loaded, parse_keys("f1"), Selection.new([loaded.contexts[each(0, 1)]])) == :conflict
}

test "a very long sequence doesn't have each of its strokes tried" {
  rest = " s".repeat(3000)
  expect offers("ctrl+k{rest}", "ctrl+k -> a", 1) == ["ctrl+j{rest}"]
}
