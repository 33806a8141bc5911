// What the Keys tab shows.
import ./explorer { Explorer }
import ./free_keys { Usage }
import ./keyboard
import ./keymap { Keymap }
import ./pages { Page, Sources }
import ./selection { Selection }
import ./strokes { Stroke }

// It has each keycap's usage, the strokes that are in use here, and the page of the current keys.
pub data Board { usages: List<Usage>, in_use: List<Stroke>, preview: Frozen<Page> }

pub spec fn shows_what_is_free(
  usages: [Usage],
  explorer: Explorer,
  keymap: Keymap,
  selected: Selection,
) -> Bool {
  opaque

  usages.size == keyboard.keycaps.size and every at, usage in usages {
    (usage == :free) == free_keys.is_unused(keymap, explorer.keys_at(at), selected.contexts)
  }
}

pub fn board_for(explorer: Explorer, sources: Sources) -> Board {
  claim shows_what_is_free(result.usages, explorer, sources.keymap, sources.selected)
  claim result.usages == explorer.usages(sources.keymap, sources.selected)
  claim result.in_use == explorer.strokes_in_use(sources.keymap, sources.selected)
  claim result.preview.value == pages.about(:keys(explorer.keys()), sources)

  Board {
    usages: explorer.usages(sources.keymap, sources.selected),
    in_use: explorer.strokes_in_use(sources.keymap, sources.selected),
    preview: Frozen.of(pages.about(:keys(explorer.keys()), sources)),
  }
}
