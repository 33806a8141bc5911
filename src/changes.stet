// The changes that the designer is trying. They're kept beside the files' bindings, which stay as
// they were loaded.
import ./binding_files
import ./conditions { Names }
import ./keymap { Binding, BindingId, Keymap, Source }

// A position among the loaded bindings, followed by the new ones. Unlike its id, a loaded binding's
// slot stays the same when an earlier one is removed.
pub type Slot = Size

type Edit = rewritten(Binding) | removed

// A new binding has no line before, and a removed one has none after.
pub data Change { slot: Slot, source: Source, before: Text?, after: Text? }

pub type Sign = place | minus | plus

// Returns its place, and then its old and new lines, as they're shown and printed.
pub fn Change.lines(self) -> List<(Sign, Text)> {
  var lines: List<(Sign, Text)> = [(:place, @source.text())]
  if @before is some(line) { lines.push((:minus, "- {line}")) }
  if @after is some(line) { lines.push((:plus, "+ {line}")) }
  lines
}

pub type Changes {
  pub readonly loaded: Frozen<Keymap>,
  edits: Map<Slot, Edit> = Map(),
  added: List<Binding> = [],

  // A word keeps its number after its line is undone, since a typed context may have it.
  pub readonly names: Names,
}
  claim every slot, _ in @edits { slot < @loaded.bindings.size }

  // An edited binding keeps its file, line and priority, and its text isn't the file's.
  claim every slot, original in @loaded.bindings {
    if @edits.get(slot) is some(:rewritten(binding)) {
      binding.source == original.source
        and binding.priority == original.priority
        and binding.written != original.written
    }
  }
  claim every binding in @added { binding.priority == 0 }
  claim every method { identical(@loaded, old @loaded) }

pub fn Changes.new(take loaded: Frozen<Keymap>) -> Changes {
  claim identical(result.loaded, old loaded) and result.count() == 0

  Changes { names: loaded.names, loaded }
}

pub fn Changes.count(self) -> Int { @edits.size + @added.size }

pub fn Changes.slot_count(self) -> Size { @loaded.bindings.size + @added.size }

// New bindings act as the lines of one more file.
fn Changes.new_source(self, slot: Slot) -> Source {
  Source { file: "new", line: slot - @loaded.bindings.size + 1 }
}

// Returns none if the binding was removed.
pub fn Changes.binding_at(self, slot: Slot) -> Binding? {
  if slot >= @loaded.bindings.size {
    binding = try @added.get(slot - @loaded.bindings.size)
    return Binding { ..binding, source: @new_source(slot), origin: :added }
  }

  match @edits.get(slot) {
    none => @loaded.bindings[slot]
    some(:rewritten(binding)) => Binding { ..binding, origin: :edited }
    some(:removed) => none
  }
}

// Returns the slot of each binding that's in force, in order of loading.
pub fn Changes.slots(self) -> List<Slot> {
  List
    .filled_by(@slot_count(), slot => Slot(slot))
    .filter(slot => @edits.get(slot) is not some(:removed))
}

pub fn Changes.bindings(self) -> List<Binding> {
  @slots().map(slot => @binding_at(slot) else panic("a slot that's in force has a binding"))
}

pub fn Changes.is_changed(self, slot: Slot) -> Bool {
  slot >= @loaded.bindings.size or @edits.has(slot)
}

// The changes are in order of loading.
pub fn Changes.list(self) -> List<Change> {
  List
    .filled_by(@slot_count(), slot => Slot(slot))
    .filter(slot => @is_changed(slot))
    .map(slot => @change_at(slot))
}

fn Changes.change_at(self, slot: Slot) -> Change {
  original = @loaded.bindings.get(slot)
  Change {
    slot,
    source: original?.source else @new_source(slot),
    before: original?.written,
    after: @binding_at(slot)?.written,
  }
}

// Returns each loaded binding's position among those in force, or none if it's been changed.
pub fn Changes.kept(self) -> List<BindingId?> {
  var kept = List<BindingId?>()
  kept.grow_to(@loaded.bindings.size, none)
  for id, slot in @slots() {
    if not @is_changed(slot) { kept[slot] = id }
  }

  kept
}

pub fn Changes.add(edit self, text: Str) {
  @added.push(binding_files.parse_typed(text, @new_source(@slot_count()), 0, edit @names))
}

pub fn Changes.rewrite(edit self, slot: Slot, text: Str) {
  require slot < @slot_count()

  original = @loaded.bindings.get(slot) else {
    binding = binding_files.parse_typed(text, @new_source(slot), 0, edit @names)
    @added[slot - @loaded.bindings.size] = binding
    return
  }

  binding = binding_files.parse_typed(text, original.source, original.priority, edit @names)
  if binding.written == original.written {
    @edits.swap_remove(slot)
  } else {
    @edits[slot] = :rewritten(binding)
  }
}

pub fn Changes.remove(edit self, slot: Slot) {
  require slot < @slot_count()

  if slot < @loaded.bindings.size { @edits[slot] = :removed } else { @undo(slot) }
}

pub fn Changes.undo(edit self, slot: Slot) {
  require slot < @slot_count()

  if slot < @loaded.bindings.size {
    @edits.swap_remove(slot)
  } else {
    @added.remove(slot - @loaded.bindings.size)
  }
}
