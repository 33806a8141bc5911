// All of an application's bindings.
import ./conditions { Condition, Names }
import ./strokes { Stroke }

pub type Keys = List<Stroke> where it.size > 0

// A line of a binding file.
pub data Source { file: Text, line: Int }

pub fn Source.text(self) -> Text { "{@file}:{@line}" }

pub data Binding {
  keys: Keys,
  command: Text,
  condition: Condition,
  written_condition: Text,  // This is empty if the binding has no `when`.
  source: Source,
}

// The bindings are in the order in which they were loaded.
pub data Keymap { bindings: List<Binding>, names: Names }
