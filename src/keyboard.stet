// Where the keys of a US keyboard are, in the columns and rows that the screen draws them in.
import ./strokes { Modifier, Modifiers, Stroke }

pub data Keycap { key: Text, label: Text, row: Int, column: Int }

// A stroke's key is found from its label, and the columns between labels leave room for a mark.
const picture: List<Text> = [
  "esc   f1  f2  f3  f4  f5  f6  f7  f8  f9  f10  f11  f12",
  "`   1   2   3   4   5   6   7   8   9   0   -   =   bksp    ins   home  pgup",
  "tab   q   w   e   r   t   y   u   i   o   p   [   ]   \\     del   end   pgdn",
  "       a   s   d   f   g   h   j   k   l   ;   '   enter",
  "         z   x   c   v   b   n   m   ,   .   /                    up",
  "                       space                                left  down  right",
]

const columns_per_key = 4

pub const row_count = picture.size
pub const keycaps: List<Keycap> = read_picture()

fn read_picture() -> List<Keycap> {
  var found = List<Keycap>()
  for row, line in picture {
    var column: Size = 0
    for label in line.split(' ') {
      if not label.is_empty() {
        stroke = strokes.parse_stroke(label) catch e { panic("{e.message}") }
        found.push(Keycap { key: stroke.key, label, row, column })
      }

      column += label.size + 1
    }
  }

  found
}

// It's none for a key that isn't drawn, such as one on the number pad.
fn keycap_of(key: Str) -> read Keycap? { keycaps.first_where(keycap => keycap.key == key) }

// Measures in columns, where a row is as far as the next key along.
fn distance(a: Keycap, b: Keycap) -> Int {
  (a.column - b.column).abs() + columns_per_key * (a.row - b.row).abs()
}

pub type Direction = left | right | up | down

// Stays on the key at an edge, and goes to the first one from a key that isn't drawn.
pub fn key_beside(key: Str, direction: Direction) -> Text {
  start = keycap_of(key) else return keycaps[0].key
  candidates = keycaps.filter(keycap => match direction {
    :left => keycap.row == start.row and keycap.column < start.column
    :right => keycap.row == start.row and keycap.column > start.column
    :up => keycap.row == start.row - 1
    :down => keycap.row == start.row + 1
  })

  if candidates.min_by(keycap => distance(start, keycap)) is some(nearest) {
    nearest.key
  } else {
    key
  }
}

// Returns the other strokes, the most alike first. Changing a modifier counts as a little more
// than moving by one key.
pub fn strokes_near(stroke: Stroke) -> List<Stroke> {
  var keys: List<(Int, Text)> = [(0, stroke.key)]
  if keycap_of(stroke.key) is some(start) {
    keys = keycaps.map(keycap => (distance(start, keycap), keycap.key))
  }

  var ranked = List<(Int, Stroke)>()
  for modifiers in every_set_of_modifiers() {
    changes = Modifier.all.count(it => modifiers.has(it) != stroke.modifiers.has(it))
    for (columns, key) in keys {
      ranked.push((columns + changes * (columns_per_key + 2), Stroke { modifiers, key }))
    }
  }

  ranked.sort_by_int(it => it.0)
  ranked.map(it => it.1).filter(other => other != stroke)
}

fn every_set_of_modifiers() -> List<Modifiers> {
  List.filled_by(16, bits => Modifiers {
    shift: bits & 1 != 0,
    alt: bits & 2 != 0,
    ctrl: bits & 4 != 0,
    cmd: bits & 8 != 0,
  })
}

test "no key is drawn twice" {
  expect Set.of(keycaps.map(it => it.key)).size == keycaps.size
}
