// The search on the Commands tab.
import unicode
import ./keymap { Binding, BindingId }

// Returns the bindings whose command has every word of the query, in order of command.
pub fn commands_matching(bindings: [Binding], query: Str) -> List<BindingId> {
  // Until she searches, each binding is listed.
  claim every id in result { id < bindings.size }
  claim result.all_distinct(id => id)
  claim if query.is_empty() {
    every id in 0..bindings.size { result.has(id) }
  }

  words = query.words().map(word => unicode.lower(word))
  var found = List<(Text, BindingId)>()
  prove if query.is_empty() { words.is_empty() }
  for id, binding in bindings {
    invariant found.all_distinct(it => it.1) and every it in found { it.1 < id }
    invariant if words.is_empty() {
      every done in 0..id {
        any it in found { it.1 == done }
      }
    }

    command = unicode.lower(binding.command)
    if words.all(word => command.contains(word)) { found.push((command, id)) }
  }

  found.sort()
  found.map(it => it.1)
}
