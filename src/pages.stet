// Puts the answers into words, as pages that the screen can show.
part pages/binding, pages/changes, pages/keys

import unicode/wrapping
import ./changes { Change, Changes, Sign, Slot }
import ./condition_text
import ./conflicts { Conflict }
import ./conditions { Condition, all_of, any_of, facts_in, opposite_of }
import ./effects { Effect, Shift }
import ./free_keys { Usage }
import ./keymap { Binding, BindingId, Context, Keymap, Origin }
import ./selection { Selection }
import ./strokes { Stroke, spell }
import ./winners { Standing }

pub type Subject = binding(BindingId) | keys(List<Stroke>)

pub type Tone = plain | heading | good | warning | bad | muted

// A line with no label takes the full width, and one with an empty label lines up with the others.
pub data Line {
  label: Text? = none,
  is_unmatched: Bool = false,  // The label is the name of an unmatched context.
  text: Text,
  tone: Tone = :plain,
}

// Lines that are selected together. Opening them leads to `link`, and `change` is what they list.
pub data Entry { lines: List<Line>, link: Subject? = none, change: Slot? = none }

pub data Page { title: Text, entries: List<Entry> = [] }

// All that a page is written from.
pub data Sources { keymap: read Keymap, conflicts: [Conflict], selected: read Selection }

pub fn Sources.new(keymap: Keymap, conflicts: [Conflict], selected: Selection) -> Sources {
  Sources { keymap, conflicts, selected }
}

const nearby_count = 8

pub fn about(subject: Subject, sources: Sources) -> Page {
  // The keys that a page offers are free in all of the selected contexts.
  spec about_keys = match subject {
    :binding(id) => sources.keymap.bindings[id].keys[..]
    :keys(keys) => keys[..]
  }

  claim result.ends_with(
    offer_lines(free_keys.free_near(sources.keymap, about_keys, sources.selected, nearby_count))
  )

  claim if subject is :binding(id) { result.has_conflicts_of(id, sources) }
  claim if subject is :keys(keys) { summary(keys, sources).is_prefix_of(result.entries) }

  match subject {
    :binding(id) => binding_page(id, sources)
    :keys(keys) => keys_page(keys, sources)
  }
}

// This much text fits the smallest screen, however it wraps.
const max_piece_bytes = 400

// A list moves by whole items, so the middle of one that's too tall would never be seen.
pub fn pieces_of(entry: Entry) -> List<Entry> {
  if entry.lines.sum(line => line.text.size) <= max_piece_bytes { return [entry] }

  var pieces = List<Entry>()
  for line in entry.lines {
    for at, text in wrapping.at_spaces(line.text, F64(max_piece_bytes), word => F64(word.size)) {
      label = line.label.map(it => if at == 0 { "{it}" } else { "" })
      is_unmatched = at == 0 and line.is_unmatched
      link = if pieces.is_empty() { entry.link } else { none }
      pieces.push(Entry {
        ..entry,
        lines: [Line { label, is_unmatched, text, tone: line.tone }],
        link,
      })
    }
  }

  pieces
}

fn Page.add(edit self, take line: Line, take link: Subject? = none) {
  @entries.push(Entry { lines: [line], link })
}

fn Page.add_heading(edit self, text: Str) { @add(Line { text, tone: :heading }) }

// Adds an entry for each line, and labels the first with the context that they answer for.
fn Page.add_answer(edit self, context: Context, keymap: Keymap, lines: [(Line, Subject?)]) {
  claim (old @entries).is_prefix_of(@entries)

  for at, (line, link) in lines {
    label = if at == 0 { context.name[..] } else { "" }
    @add(Line { ..line, label, is_unmatched: at == 0 and keymap.is_unmatched(context) }, link)
  }
}

spec fn Page.ends_with(self, lines: [Line]) -> Bool {
  @entries.last() is some(entry) and entry.lines == lines
}

fn Page.add_free_nearby(edit self, keys: [Stroke], sources: Sources) {
  claim (old @entries).is_prefix_of(@entries)
  claim @ends_with(
    offer_lines(free_keys.free_near(sources.keymap, keys, sources.selected, nearby_count))
  )

  @add_heading("Nearby, and free in every selected context")
  free = free_keys.free_near(sources.keymap, keys, sources.selected, nearby_count)
  @entries.push(Entry { lines: offer_lines(free) })
}

// A sequence has a line to itself. If it were wrapped at a space, its start would look free.
fn offer_lines(free: [List<Stroke>]) -> List<Line> {
  first = free.first() else return [Line { text: "Nothing is free.", tone: :muted }]
  if first.size > 1 {
    return free.map(found => Line { text: spell(found), tone: :good })
  }

  [Line { text: free.map(found => spell(found)).join("  ·  "), tone: :good }]
}

fn full_name(binding: Binding) -> Text {
  "{binding.command} on {spell(binding.keys)} ({binding.source.text()})"
}

// Names both bindings, and gives an example from the selected contexts.
pub fn conflict_lines(keymap: Keymap, conflict: Conflict, selected: Selection) -> List<Line> {
  (ahead, behind) = (keymap.bindings[conflict.ahead], keymap.bindings[conflict.behind])
  pair: List<Line> = [
    Line { label: "", text: full_name(ahead) },
    Line { label: relation(ahead.keys == behind.keys, is_ahead: true), text: full_name(behind) },
  ]

  pair + example_lines(keymap, conflict, selected)
}

// Returns an example of the clash, or says that there's none.
fn example_lines(keymap: Keymap, conflict: Conflict, selected: Selection) -> List<Line> {
  example = conflicts.example_of(keymap, conflict, selected.union)
    else return [Line { label: "", text: why_no_example(conflict.is_clash), tone: :muted }]

  (ahead, behind) = (keymap.bindings[conflict.ahead], keymap.bindings[conflict.behind])
  leading = Set.of(facts_in(ahead.condition) + facts_in(behind.condition))
  situation = condition_text.describe(example.situation, keymap.names, leading)
  scope = if selected.is_everything { "" } else { " in the selected contexts" }
  outcome = if example.is_won_by_another {
    "Wherever they meet{scope}, a third binding hides both."
  } else {
    "There {ahead.command} runs, {advantage(ahead, behind)}."
  }

  [
    Line { label: "  for example", text: situation },
    Line { label: "", text: outcome, tone: :muted },
  ]
}

table why_no_example(is_clash: Bool) -> Str {
  false => "They're never active together, so neither hides the other."
  true  => "They meet only outside the selected contexts, but a shortcut that starts a longer one is always listed."
}

fn advantage(ahead: Binding, behind: Binding) -> Str {
  if ahead.keys != behind.keys {
    "before the next key is pressed"
  } else if ahead.priority != behind.priority {
    "as its priority is higher"
  } else {
    "as it was loaded later"
  }
}
