// The situations that the whole application shares, and the shortcuts that it started with.

context Writing text: focus == editor and not selection and not dialog
context Table selected: focus == editor and selection == table and not dialog
context Image selected: focus == editor and selection == image and not dialog
context Dialog open: dialog
context Presenting: presenting and not dialog

never dialog and focus == editor
never presenting and (focus or selection)

ctrl+n        -> file.new when not dialog
ctrl+o        -> file.open when not dialog
ctrl+s        -> file.save
ctrl+shift+s  -> file.save_as when not dialog
ctrl+k s      -> file.save_all
ctrl+p        -> file.print when not dialog
ctrl+w        -> file.close when not dialog
ctrl+z        -> edit.undo when not read_only
ctrl+shift+z  -> edit.redo when not read_only
ctrl+x        -> edit.cut when selection and not read_only
ctrl+c        -> edit.copy when selection
ctrl+v        -> edit.paste when not read_only
ctrl+a        -> edit.select_all
ctrl+d        -> edit.duplicate when selection and not read_only
ctrl+f        -> edit.find when not dialog
escape        -> edit.deselect when selection
ctrl+=        -> view.zoom_in
ctrl+-        -> view.zoom_out
ctrl+k ctrl+t -> view.choose_theme when not dialog
ctrl+k ctrl+s -> help.shortcuts
f1            -> help.open
