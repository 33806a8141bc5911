// Where the keys of a US keyboard are, in the columns and rows that the screen draws them in.
import ./strokes { Modifier, Modifiers, Stroke }

pub data Keycap { key: Text, label: Text, row: Int, column: Int }

// A stroke's key is found from its label, and the columns between labels leave room for a mark.
const picture: List<Text> = [
  "esc   f1  f2  f3  f4  f5  f6  f7  f8  f9  f10  f11  f12",
  "`   1   2   3   4   5   6   7   8   9   0   -   =   bksp    ins   home  pgup",
  "tab   q   w   e   r   t   y   u   i   o   p   [   ]   \\     del   end   pgdn",
  "       a   s   d   f   g   h   j   k   l   ;   '   enter",
  "         z   x   c   v   b   n   m   ,   .   /                    up",
  "                       space                                left  down  right",
]

const columns_per_key = 4

pub const row_count = picture.size
pub const keycaps: List<Keycap> = read_picture()

fn read_picture() -> List<Keycap> {
  var found = List<Keycap>()
  for row, line in picture {
    var column: Size = 0
    for label in line.split(' ') {
      if not label.is_empty() {
        stroke = strokes.parse_stroke(label) catch e { panic("{e.message}") }
        found.push(Keycap { key: stroke.key, label, row, column })
      }

      column += label.size + 1
    }
  }

  found
}

// It's none for a key that isn't drawn, such as one on the number pad.
fn keycap_of(key: Str) -> read Keycap? { keycaps.first_where(keycap => keycap.key == key) }

// Measures in columns, where a row is as far as the next key along.
fn distance(a: Keycap, b: Keycap) -> Int {
  (a.column - b.column).abs() + columns_per_key * (a.row - b.row).abs()
}

pub type Direction = left | right | up | down

// Stays on the key at an edge, and goes to the first one from a key that isn't drawn.
pub fn key_beside(key: Str, direction: Direction) -> Text {
  start = keycap_of(key) else return keycaps[0].key
  candidates = keycaps.filter(keycap => match direction {
    :left => keycap.row == start.row and keycap.column < start.column
    :right => keycap.row == start.row and keycap.column > start.column
    :up => keycap.row == start.row - 1
    :down => keycap.row == start.row + 1
  })

  if candidates.min_by(keycap => distance(start, keycap)) is some(nearest) {
    nearest.key
  } else {
    key
  }
}

// Changing a modifier counts as a little more than moving by one key.
const columns_per_modifier = columns_per_key + 2

// How unlike two strokes are. It's none if their keys differ, and one of them isn't drawn.
pub spec fn remoteness(a: Stroke, b: Stroke) -> Int? {
  opaque
  changes = Int(a.modifiers.ctrl != b.modifiers.ctrl)
    + Int(a.modifiers.alt != b.modifiers.alt)
    + Int(a.modifiers.shift != b.modifiers.shift)
    + Int(a.modifiers.cmd != b.modifiers.cmd)
  (try columns_between(a.key, b.key)) + columns_per_modifier * changes
}

pub spec fn columns_between(a: Str, b: Str) -> Int? {
  if a == b { return 0 }
  from = try keycaps.first_where(keycap => keycap.key == a)
  to = try keycaps.first_where(keycap => keycap.key == b)
  (from.column - to.column).abs() + columns_per_key * (from.row - to.row).abs()
}

pub spec fn is_nearest_first(stroke: Stroke, others: [Stroke]) -> Bool {
  every later, other in others {
    every earlier in 0..later {
      (remoteness(stroke, others[earlier]) else 0) <= (remoteness(stroke, other) else 0)
    }
  }
}

// Returns the other strokes, the most alike first.
pub fn strokes_near(stroke: Stroke) -> List<Stroke> {
  claim result.all_distinct(other => other)
  claim every other in result { other != stroke and remoteness(stroke, other) is not none }
  claim every other: Stroke {
    if other != stroke and remoteness(stroke, other) is not none { result.has(other) }
  }

  claim is_nearest_first(stroke, result)

  var ranked = with_remoteness(stroke)
  ranked.sort_by_int(it => it.0)
  prove every it in ranked { remoteness(stroke, it.1) == it.0 }
  ranked.map(it => it.1).filter(other => other != stroke)
}

fn with_remoteness(stroke: Stroke) -> List<(Int, Stroke)> {
  claim result.all_distinct(it => it.1)
  claim every it in result { remoteness(stroke, it.1) == it.0 }
  claim every other: Stroke {
    if remoteness(stroke, other) is not none {
      any it in result { it.1 == other }
    }
  }

  proof tables_are_sound()
  keys = keys_around(stroke.key)
  var ranked = List<(Int, Stroke)>()
  for done, modifiers in modifier_sets {
    changes = changes_between(modifiers, stroke.modifiers)
    for at, (columns, key) in keys {
      invariant ranked.all_distinct(it => it.1)
      invariant every it in ranked { remoteness(stroke, it.1) == it.0 }
      invariant every it in ranked {
        modifier_sets[..done].has(it.1.modifiers)
          or (it.1.modifiers == modifiers and any near in keys[..at] { near.1 == it.1.key })
      }

      invariant every held in modifier_sets[..done] {
        every near in keys { is_ranked(ranked, held, near.1) }
      }

      ranked.push((columns + changes * columns_per_modifier, Stroke { modifiers, key }))
    }
  }

  prove every other: Stroke {
    if remoteness(stroke, other) is not none { is_ranked(ranked, other.modifiers, other.key) }
  }

  ranked
}

spec fn is_ranked(ranked: [(Int, Stroke)], modifiers: Modifiers, key: Str) -> Bool {
  any it in ranked { it.1.modifiers == modifiers and it.1.key == key }
}

fn changes_between(a: Modifiers, b: Modifiers) -> Int {
  Modifier.all.count(it => a.has(it) != b.has(it))
}

// Returns each key with its distance from this one. A key that isn't drawn has no neighbors.
fn keys_around(key: Str) -> List<(Int, Text)> {
  claim result.all_distinct(it => it.1)
  claim every near in result { columns_between(key, near.1) == near.0 }
  claim every other: Text {
    if columns_between(key, other) is not none {
      any near in result { near.1 == other }
    }
  }

  proof tables_are_sound()
  start = keycap_of(key) else return [(0, key)]
  keycaps.map(keycap => (distance(start, keycap), keycap.key))
}

const modifier_sets: List<Modifiers> = List.filled_by(16, bits => Modifiers {
  shift: bits & 1 != 0,
  alt: bits & 2 != 0,
  ctrl: bits & 4 != 0,
  cmd: bits & 8 != 0,
})

// A proof can't follow `read_picture`, so the build works this out.
const is_each_key_drawn_once: Bool = are_keys_distinct(keycaps)

fn are_keys_distinct(drawn: [Keycap]) -> Bool {
  every later, keycap in drawn {
    every earlier in 0..later { drawn[earlier].key != keycap.key }
  }
}

proof fn tables_are_sound() {
  claim keycaps.all_distinct(it => it.key) and modifier_sets.all_distinct(it => it)
  claim every modifiers: Modifiers { modifier_sets.has(modifiers) }

  prove is_each_key_drawn_once
}

test "no key is drawn twice" {
  expect Set.of(keycaps.map(it => it.key)).size == keycaps.size
}
