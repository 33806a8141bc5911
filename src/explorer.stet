// A walk through the key sequences, a stroke at a time.
import ./free_keys { Usage }
import ./keyboard { Direction }
import ./keymap { Keymap, Keys }
import ./selection { Selection }
import ./strokes { Modifier, Modifiers, Stroke }

pub data Explorer {
  path: List<Stroke> = [],  // the strokes that have been entered
  cursor: Stroke = Stroke { modifiers: Modifiers { ctrl: true }, key: "a" },
  could_be: Stroke? = none,  // If the cursor's key was pressed, it may really have been this one.
}

pub fn Explorer.keys(self) -> List<Stroke> { extended(@path, @cursor) }

// Every move of the cursor is made here, so that a doubt about one key isn't left on another.
pub fn Explorer.point_at(edit self, take stroke: Stroke, take could_be: Stroke? = none) {
  (@cursor, @could_be) = (stroke, could_be)
}

pub fn Explorer.move(edit self, direction: Direction) {
  @point_at(Stroke { ..@cursor, key: keyboard.key_beside(@cursor.key, direction) })
}

pub fn Explorer.toggle(edit self, modifier: Modifier) {
  var stroke = copy @cursor
  stroke.modifiers.set(modifier, not stroke.modifiers.has(modifier))
  @point_at(stroke)
}

pub fn Explorer.go_to(edit self, keys: Keys) {
  @point_at(keys[keys.size - 1])
  @path = copy keys[..keys.size - 1]
}

// Enters the stroke under the cursor. Returns false if no longer shortcut starts with it.
pub fn Explorer.descend(edit self, keymap: Keymap, selected: Selection) -> Bool {
  keys = @keys()
  next = next_strokes(keymap, keys)
  first = next.first() else return false
  in_use =
    next.first_where(stroke => not free_keys.is_free(keymap, extended(keys, stroke), selected))
  @point_at(in_use else first)
  @path = keys
  true
}

pub fn Explorer.ascend(edit self) {
  if @path.pop() is some(stroke) { @point_at(stroke) }
}

// Returns the strokes that follow the path in some binding and aren't free, whether or not their
// keys are drawn.
pub fn Explorer.strokes_in_use(self, keymap: Keymap, selected: Selection) -> List<Stroke> {
  claim every stroke in result {
    not free_keys.is_unused(keymap, @path + [stroke], selected.contexts)
  }

  claim every binding in keymap.bindings {
    if @path.is_prefix_of(binding.keys) and binding.keys.get(@path.size) is some(stroke) {
      result.has(stroke) or free_keys.is_unused(keymap, @path + [stroke], selected.contexts)
    }
  }

  next_strokes(keymap, @path)
    .filter(stroke => not free_keys.is_free(keymap, extended(@path, stroke), selected))
}

// Moves to the next or the previous of those strokes, and goes round at the ends.
pub fn Explorer.skip(edit self, in_use: [Stroke], is_forward: Bool) {
  here = order_of(@cursor)
  target = if is_forward {
    in_use.first_where(stroke => order_of(stroke) > here) else in_use.first()
  } else {
    in_use.last_where(stroke => order_of(stroke) < here) else in_use.last()
  }

  if target is some(stroke) { @point_at(stroke) }
}

// The sequence that a keycap stands for.
pub spec fn Explorer.keys_at(self, at: Int) -> [Stroke] {
  require 0 <= at < keyboard.keycaps.size

  @path + [Stroke { modifiers: @cursor.modifiers, key: keyboard.keycaps[at].key }]
}

// Returns how each keycap is used, after the path and with the cursor's modifiers held.
pub fn Explorer.usages(self, keymap: Keymap, selected: Selection) -> List<Usage> {
  claim result.size == keyboard.keycaps.size
  claim every at, usage in result {
    (usage == :free) == free_keys.is_unused(keymap, @keys_at(at), selected.contexts)
  }

  claim every at, keycap in keyboard.keycaps {
    result[at]
      == free_keys.usage(keymap, extended(@path, Stroke { ..@cursor, key: keycap.key }), selected)
  }

  keyboard.keycaps.map(
    keycap => free_keys.usage(
      keymap,
      extended(@path, Stroke { ..@cursor, key: keycap.key }),
      selected,
    )
  )
}

fn extended(path: [Stroke], stroke: Stroke) -> List<Stroke> { path + [stroke] }

fn next_strokes(keymap: Keymap, path: [Stroke]) -> List<Stroke> {
  // Descending can reach every binding.
  claim every binding in keymap.bindings {
    if path.is_prefix_of(binding.keys) and binding.keys.get(path.size) is some(stroke) {
      result.has(stroke)
    }
  }

  following = keymap.overlapping(path).filter_map(id => keymap.bindings[id].keys.get(path.size))
  prove every binding in keymap.bindings {
    if path.is_prefix_of(binding.keys) and binding.keys.get(path.size) is some(stroke) {
      following.has(stroke)
    }
  }

  Set.of(following).keys().sorted_by(stroke => order_of(stroke))
}

fn order_of(stroke: Stroke) -> (Text, Text) { (stroke.modifiers.text(), stroke.key) }
