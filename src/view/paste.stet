// Pastes into a binding's prompt. A text input joins a paste's lines with spaces, so by itself it
// would put a second binding inside the first's comment.
part of view

// The input doesn't say where its cursor is, so the editor is given the same keys.
fn check_pastes(edit prompt: Prompt, edit editor: tui.Editor) {
  ui.intercept_keys(event => {
    // When its text is changed for it, the input starts afresh too, with its cursor at the end.
    if editor.text() != prompt.text { editor = tui.Editor.with_text(prompt.text, []) }

    if event is :paste(text) {
      line = file_lines.pasted_line(text) catch e {
        prompt.mistake = e.message
        return true
      }

      prompt.mistake = ""
      if line != text {
        prompt.text = "{editor.before_cursor}{line}{editor.after_cursor}"
        return true
      }
    }

    // The input has no history and one row, so it ignores the keys that are for those.
    if event is :key(:up | :down, _) | :key(:char('n' | 'p'), :ctrl) { return false }
    var changed = copy editor
    if changed.handle_event(event) and not changed.text().has('\n') { editor = changed }
    false
  })
}
