// What the designer is looking at. This module knows nothing about the terminal.
import ./keymap { Keymap }

// The state is copied for each key, so its large parts are shared.
pub data App { keymap: Frozen<Keymap>, selected: Size = 0 }

pub fn App.new(take keymap: Keymap) -> App { App { keymap: Frozen.of(keymap) } }
