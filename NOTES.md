# Notes

## Rules that must always hold
1. Two bindings are said to clash only if their conditions can be true together, and no such clash is missed. The Clashes tab has each one that can happen in a ticked context, and unticking them all brings back every row, in the same order.
2. A complete shortcut that is also the start of a longer one is always reported, whatever their conditions and whichever contexts are selected.
3. A key is called free, or offered as an unused one nearby, only when it's unused in every selected context.
4. Every example is a whole situation that could really happen, with just the facts that are on in it, and shows what it's said to show.
5. A binding is said to win only where pressing its keys would run it, and two bindings never win the same keys at once.
6. No binding is silently left out, whether it's in a file or pasted. If a file or a line can't be read, I'm told where, and get no answers from the rest.
7. A context is marked exactly when it's unmatched, which changes no answer. I'm never told that a key is free in one without the mark or the warning on the same screen.
8. With any changes tried, every answer is the one that the files would give, if edited that way and loaded again. So undoing them all, in any order, brings back every answer.
9. The Changes tab lists exactly what differs from the files. Just those changes are printed when I quit or a signal ends the program, however busy it is.
10. No file is ever changed.

## Other rules

### Files
- Keys ignore case, so `K` is `k` and not `shift+k`. Facts, values and contexts don't.
- `control`, `option`, `command`, `meta`, `super`, `win`, `esc`, `return`, `bksp`, `ins`, `del`, `pgup` and `pgdn` are accepted as other names. An invisible character isn't a key.
- A command is one word, with no space of any kind inside it. A fact or a value is made of ASCII letters, digits, `_`, `.` and `-`, and can't be `true` or `false`. A value can't be `on` or `off` either.
- A line of a file or a paste ends at LF, CR, CR LF, U+0085, U+2028 or U+2029. A typed line can't hold one of those.
- Loading is refused if the rules leave no situation possible, a context can never happen, two contexts share a name, a file is given twice, or a condition nests more than 1,000 deep. A binding that can never be active is accepted, and its page says so.

### Clashes
- Two bindings clash even if they run the same command, or a third hides them both.
- A shortcut that starts a longer one keeps its word on the Clashes tab whatever is ticked, and has no example if no ticked context can have both active. If no selected context uses its keys, the keyboard shows them as free, with no `!`, and the report is on their page and the Clashes tab.
- An example names first the facts that either binding's condition mentions, and then the rest. Each group is in alphabetical order, with capitals first.
- The Clashes tab's example is one in which the first binding runs, if any selected context has one. A page's examples are from any context.
- The Clashes tab's cursor keeps its position in the list, or goes to the last row if the list is now too short.

### Keys
- The keyboard is a US one. It decides which keys are nearby, and that `ctrl+?` is `ctrl+shift+/`.
- Up to eight nearby keys are offered. They change the last stroke, or else the first, and never swap a first stroke such as `ctrl+k` for one that types text, as a plain key of the number pad does.
- The note about a pressed key names the whole sequence, and stays until the keyboard's cursor is moved or a modifier is changed. Home, End, Insert, Delete, Page Up, Page Down and the arrows get one too when they're asked about, since the number pad sends those with Num Lock off.

### Contexts
- A typed context may use only the facts and values that the files have with the changes made, even if only in their contexts. One that was typed earlier doesn't count, and none is saved. It's named by its condition, so it can't be `Anywhere` or `all`, though `(all)` will do.
- An unmatched comparison, or one that's a possible slip, is named with `==`, even if it was written with `!=`. If its fact is unmatched too, both are named.
- The mark is a space and a yellow `?`. A name that's too long is cut short before its mark, and one that wraps on a page has the mark on its first row too, beside the answer. A name may have a `?` of its own, which isn't yellow.

### Changes
- Any edit of a line's text is a change, even to its comment or the spaces inside it.
- In a paste into a binding's prompt, a comment counts as text. If the pasted line has a line ending before or after it, the cursor goes to the end of the prompt. A second paste of one line is accepted, even inside a comment. The other prompts join a paste's lines with spaces.
- Undoing a change brings back the file's line, even if the binding was edited several times, or edited and then removed.
- The Changes tab shows after any line that's accepted, even one that leaves no change. Its cursor is on the change that was just made, and ticks, typed contexts, the search and the place on the keyboard stay.
- A row of the Clashes tab is neither new nor gone if it has the same two bindings, edited or not, in the same order and with the same word. A gone row is shown as it was in the files. A removed binding has no word under Wins, so it isn't listed with those that change.
- A possible slip counts once however many of my lines have it. The lines that I edited or removed still count as the files'.

### The screen and the end of a run
- A search looks for each of its words in the command's name, in any case. While it's being typed, `e`, `d` and `b` are letters. Enter opens the binding, and they work from there.
- Changing tabs closes any open pages, and so does a change.
- The program's name is in the first row only if there's room beside the tabs, and a page's title is cut at the screen's width.
- After a signal, it restores the terminal, prints the changes and ends by that signal within five seconds. The key that it was working on, and any typed since, change nothing, so a change isn't printed if its effect was still being worked out.
- In the printed changes, apart from a tab, a character that could control the terminal is printed as U+FFFD.
- It exits with 0 after `q`, 130 after Ctrl-C, 1 if the files or the terminal can't be used, and 2 for a wrong command line.
