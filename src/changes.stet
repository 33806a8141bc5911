// The changes that the designer is trying. They're kept beside the files' bindings, which stay as
// they were loaded.
import ./binding_files
import ./conditions { Names }
import ./conflicts
import ./keymap { Binding, BindingId, Keymap, Source }

// A position among the loaded bindings, followed by the new ones. Unlike its id, a loaded binding's
// slot stays the same when an earlier one is removed.
pub type Slot = Size

type Edit = rewritten(Binding) | removed

// A new binding has no line before, and a removed one has none after.
pub data Change { slot: Slot, source: Source, before: Text?, after: Text? }

pub type Sign = place | minus | plus

// Returns its place, and then its old and new lines, as they're shown and printed.
pub fn Change.lines(self) -> List<(Sign, Text)> {
  var lines: List<(Sign, Text)> = [(:place, @source.text())]
  if @before is some(line) { lines.push((:minus, "- {line}")) }
  if @after is some(line) { lines.push((:plus, "+ {line}")) }
  lines
}

pub type Changes {
  pub readonly loaded: Frozen<Keymap>,
  edits: Map<Slot, Edit> = Map(),
  added: List<Binding> = [],

  // A word keeps its number after its line is undone, since a typed context may have it.
  pub readonly names: Names,
}
  claim every slot, _ in @edits { slot < @loaded.bindings.size }

  // An edited binding keeps its file, line and priority, and its text isn't the file's.
  claim every slot, original in @loaded.bindings {
    if @edits.get(slot) is some(:rewritten(binding)) {
      binding.source == original.source
        and binding.priority == original.priority
        and binding.written != original.written
    }
  }
  claim every binding in @added { binding.priority == 0 }
  claim every method { identical(@loaded, old @loaded) }

pub fn Changes.new(take loaded: Frozen<Keymap>) -> Changes {
  claim identical(result.loaded, old loaded) and result.count() == 0

  Changes { names: loaded.names, loaded }
}

pub fn Changes.count(self) -> Int { @edits.size + @added.size }

pub fn Changes.slot_count(self) -> Size { @loaded.bindings.size + @added.size }

// New bindings act as the lines of one more file.
fn Changes.new_source(self, slot: Slot) -> Source {
  Source { file: "new", line: slot - @loaded.bindings.size + 1 }
}

// Returns none if the binding was removed.
pub fn Changes.binding_at(self, slot: Slot) -> Binding? {
  claim (result is not none) == @is_in_force(slot)
  claim if @loaded.bindings.get(slot) is some(original) {
    if @is_changed(slot) {
      result?.written != original.written
    } else {
      identical(result, some(original))
    }
  }

  // An edited binding keeps its place and priority, and the new ones are numbered from 1.
  claim if result is some(binding) {
    match @loaded.bindings.get(slot) {
      some(original) => binding.source == original.source and binding.priority == original.priority
      none => binding.source.file == "new"
        and binding.source.line == slot - @loaded.bindings.size + 1
        and binding.priority == 0
    }
  }

  if slot >= @loaded.bindings.size {
    binding = try @added.get(slot - @loaded.bindings.size)
    return Binding { ..binding, source: @new_source(slot), origin: :added }
  }

  match @edits.get(slot) {
    none => @loaded.bindings[slot]
    some(:rewritten(binding)) => Binding { ..binding, origin: :edited }
    some(:removed) => none
  }
}

pub spec fn Changes.is_in_force(self, slot: Slot) -> Bool {
  slot < @loaded.bindings.size + @added.size and @edits.get(slot) is not some(:removed)
}

// The slots below `end` that are in force.
pub spec fn Changes.slots_below(self, end: Size) -> [Slot] {
  claim every slot in result { slot < end and @is_in_force(slot) }
  claim every slot in 0..end {
    if @is_in_force(slot) { result.has(slot) }
  }

  claim every later, slot in result {
    every earlier in 0..later { result[earlier] < slot }
  }

  claim if every slot in 0..end { @is_in_force(slot) } {
    result.size == end and every id, slot in result { slot == id }
  }

  if end == 0 { return [] }
  earlier = @slots_below(end - 1)
  if @is_in_force(end - 1) { earlier + [end - 1] } else { earlier }
}

pub spec fn Changes.in_force(self) -> [Slot] { @slots_below(@slot_count()) }

// Returns the slot of each binding that's in force, in order of loading.
pub fn Changes.slots(self) -> List<Slot> {
  claim result == @in_force()

  var slots = List<Slot>()
  for slot in 0..@slot_count() {
    if @edits.get(slot) is not some(:removed) { slots.push(slot) }
  }

  slots
}

// These are the bindings that are in force, in order of loading.
pub spec fn Changes.gives(self, bindings: [Binding]) -> Bool {
  bindings.size == @in_force().size
    and every id, slot in @in_force() { identical(@binding_at(slot), some(bindings[id])) }
}

// So undoing every change brings back the files' bindings.
pub proof fn none_gives_the_files(changes: Changes) {
  require changes.count() == 0
  claim changes.gives(changes.loaded.bindings)
}

// The keymap is the loaded one with the changes made.
pub spec fn Changes.are_made_in(self, keymap: Keymap) -> Bool {
  @gives(keymap.bindings) and identical(keymap.rules, @loaded.rules)
}

pub fn Changes.bindings(self) -> List<Binding> {
  claim @gives(result)

  @slots().map(slot => @binding_at(slot) else panic("a slot that's in force has a binding"))
}

pub fn Changes.is_changed(self, slot: Slot) -> Bool {
  slot >= @loaded.bindings.size or @edits.has(slot)
}

// The changes are in order of loading.
pub fn Changes.list(self) -> List<Change> {
  // Just the lines that aren't as the files have them are listed, with both texts.
  claim every slot in 0..@slot_count() {
    (any change in result { change.slot == slot })
      == (@binding_at(slot)?.written != @loaded.bindings.get(slot)?.written)
  }

  claim every change in result {
    change.slot < @slot_count()
      and change.before == @loaded.bindings.get(change.slot)?.written
      and change.after == @binding_at(change.slot)?.written
  }

  claim every later, change in result {
    every earlier in 0..later { result[earlier].slot < change.slot }
  }

  List
    .filled_by(@slot_count(), slot => Slot(slot))
    .filter(slot => @is_changed(slot))
    .map(slot => @change_at(slot))
}

fn Changes.change_at(self, slot: Slot) -> Change {
  original = @loaded.bindings.get(slot)
  Change {
    slot,
    source: original?.source else @new_source(slot),
    before: original?.written,
    after: @binding_at(slot)?.written,
  }
}

// Returns each loaded binding's position among those in force, or none if it's been changed.
pub fn Changes.kept(self) -> List<BindingId?> {
  claim every keymap: Keymap {
    if @are_made_in(keymap) { conflicts.keeps(keymap, @loaded, result) }
  }

  var kept = List<BindingId?>()
  kept.grow_to(@loaded.bindings.size, none)
  slots = @slots()
  for id, slot in slots {
    invariant every at, now in kept {
      if now is some(found) { found < id and slots[found] == at and not @is_changed(at) }
    }

    if not @is_changed(slot) { kept[slot] = id }
  }

  kept
}

// Apart from this slot, the two have the same bindings.
pub spec fn Changes.differs_only_at(self, other: Changes, slot: Slot) -> Bool {
  every each: Slot {
    each == slot or identical(@binding_at(each), other.binding_at(each))
  }
}

pub fn Changes.add(edit self, text: Str) {
  claim @differs_only_at(old self, (old self).slot_count())
  claim @slot_count() == (old self).slot_count() + if succeeds { 1 } else { 0 }

  @added.push(binding_files.parse_typed(text, @new_source(@slot_count()), 0, edit @names))
}

pub fn Changes.rewrite(edit self, slot: Slot, text: Str) {
  require slot < @slot_count()
  claim @differs_only_at(old self, slot)
  claim if succeeds {
    @is_in_force(slot)
  } else {
    identical(@binding_at(slot), (old self).binding_at(slot))
  }

  original = @loaded.bindings.get(slot) else {
    binding = binding_files.parse_typed(text, @new_source(slot), 0, edit @names)
    @added[slot - @loaded.bindings.size] = binding
    return
  }

  binding = binding_files.parse_typed(text, original.source, original.priority, edit @names)
  if binding.written == original.written {
    @edits.swap_remove(slot)
  } else {
    @edits[slot] = :rewritten(binding)
  }
}

pub fn Changes.remove(edit self, slot: Slot) {
  require slot < @slot_count()
  claim if slot < @loaded.bindings.size {
    @differs_only_at(old self, slot) and not @is_in_force(slot)
  }

  if slot < @loaded.bindings.size { @edits[slot] = :removed } else { @undo(slot) }
}

pub fn Changes.undo(edit self, slot: Slot) {
  require slot < @slot_count()
  claim @count() == (old self).count() - if (old self).is_changed(slot) { 1 } else { 0 }
  claim if slot < @loaded.bindings.size {
    @differs_only_at(old self, slot) and not @is_changed(slot)
  } else {
    identical(
      (@edits, @added[..]),
      ((old @edits), (old @added).without(slot - @loaded.bindings.size)),
    )
  }

  if slot < @loaded.bindings.size {
    @edits.swap_remove(slot)
  } else {
    @added.remove(slot - @loaded.bindings.size)
  }
}
