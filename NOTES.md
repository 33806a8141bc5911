# Notes

## Open questions
- Should a binding that's pasted after a comment in the prompt be refused? Two pastes of one line each still make one line, so if the first has a comment, the second joins it. That's in view in the prompt, and she may mean to paste into a comment, so it's accepted.
- Should a change be printed if a signal comes while its effect is still being worked out? It isn't, since the screen hasn't accepted it yet.

## Rules that must always hold
1. Two bindings are said to clash only if their conditions can be true together, and no such clash is missed.
2. A complete shortcut that is also the start of a longer one is always reported, whatever their conditions and whichever contexts are selected.
3. A key is called free, or offered as an unused one nearby, only when it's unused in every selected context.
4. Every example situation could really happen, and shows what it's said to show.
5. A binding is said to win only where pressing its keys would run it, and two bindings never win the same keys at once.
6. No binding is silently left out. If a file or a line can't be read, I'm told where, and get no answers from the rest.
7. A context is marked exactly when it's unmatched, and I'm never told that a key is free in one without the mark or the warning on the same screen.
8. The warning changes no answer: winners, clashes and free keys are the same without it.
9. Putting an example in order never adds or drops a fact.
10. With any changes tried, the winners, clashes, free keys and unmatched contexts are those that the files would give, if edited that way and loaded again.
11. The Changes tab lists exactly what differs, and undoing every change, in any order, brings back every answer.
12. What's printed is exactly the changes in force when I quit or a signal ends the program, however busy it is.
13. No file is ever changed.
14. A clash that can happen in a ticked context is always on the Clashes tab.
15. Unticking every context brings back every row, in the same order.
16. No binding that I paste is silently left out.

## Other rules
- The program reads only its own format, which README.md gives. An application's own files have to be converted.
- A complete shortcut runs at once, so it hides any longer one that it starts, whatever their priorities. On the same keys, the higher priority wins, and then the binding that was loaded later.
- A shortcut that starts a longer one is reported even if their conditions exclude each other, but then it isn't called a clash. If no selected context uses the keys, the keyboard shows them as free, with no `!`, and the report is on their page and the Clashes tab.
- The keyboard is a US one. It decides which keys are nearby, and that `ctrl+?` is `ctrl+shift+/`.
- A page's title is cut at the screen's width.
- A context leaves open every fact that it doesn't mention. So a binding for dialogs counts as used in "selection == table", unless the context or a rule excludes dialogs.
- An example is a whole situation, so it has every fact that's on. It names first those that either binding's condition mentions, and then the rest. Each group is in alphabetical order, with capitals first.
- Two bindings clash even if they run the same command, or a third hides them both.
- Keys ignore case, so `K` is `k` and not `shift+k`. Facts, values and contexts don't.
- `control`, `option`, `command`, `meta`, `super`, `win`, `esc`, `return`, `bksp`, `ins`, `del`, `pgup` and `pgdn` are accepted as other names.
- A command is one word, with no space of any kind inside it. An invisible character isn't a key. A fact or a value is made of ASCII letters, digits, `_`, `.` and `-`, and can't be `true` or `false`. A value can't be `on` or `off` either.
- Only `//` starts a comment. A line ends at LF, CR, CR LF, U+0085, U+2028 or U+2029.
- Loading is refused if the rules leave no situation possible, a context can never happen, two contexts share a name, a context is named exactly `Anywhere` or `all`, a file is given twice, or a condition nests more than 1,000 deep. A binding that can never be active is accepted, and its page says so.
- A typed context may use only the facts and values that the files have with the changes made, even if only in their contexts, and isn't saved. One that was typed earlier doesn't count. It's named by its condition, so it can't be `Anywhere` or `all` either, though `(all)` will do.
- The Contexts tab names an unmatched comparison with `==`, even if it was written with `!=`. If its fact is unmatched too, both are named.
- The mark is a space and a yellow `?`. A name that's too long is cut short before its mark, and one that wraps on a page has the mark on its first row too, beside the answer. A name may have a `?` of its own, which isn't yellow.
- Every page has the warning, and every tab but Contexts.
- With contexts ticked, the Clashes tab leaves out two bindings on the same keys unless one of those contexts can have both active. A shortcut that starts a longer one keeps its row and its word, and has no example if none of them can.
- With nothing ticked, the line above the Clashes tab's list is `13 rows, for every situation.`, or `1 row, …`.
- The narrowed tab's example is one in which the first binding runs, if any ticked context has one. A page's examples are from any context.
- The Clashes tab's cursor keeps its position in the list, or goes to the last row if the list is now too short.
- A search looks for each of its words in the command's name, in any case.
- Up to eight nearby keys are offered. They change the last stroke, or else the first, and never swap a first stroke such as `ctrl+k` for one that types text, as a plain key of the number pad does.
- The note about a pressed key names the whole sequence, and stays until the keyboard's cursor is moved or a modifier is changed. Home, End, Insert, Delete, Page Up, Page Down and the arrows get one too when they're asked about, since the number pad sends those with Num Lock off.
- Changing tabs closes any open pages, and so does a change.
- The program's name is in the first row only if there's room beside the tabs.
- While a search is being typed, `e`, `d` and `b` are letters. Enter opens the binding, and they work from there.
- Any edit of a line's text is a change, even to its comment or the spaces inside it. A typed line can't hold a line ending.
- In a paste, a comment counts as text, and lines end as in a file. If a pasted line has a line ending before or after it, the cursor goes to the end of the prompt. The other prompts join a paste's lines with spaces.
- Undoing a change brings back the file's line, even if the binding was edited several times, or edited and then removed.
- The Changes tab shows after any line that's accepted, even one that leaves no change. Its cursor is on the change that was just made.
- A gone row is shown as it was in the files. A removed binding has no word under Wins, so it isn't listed with those that change.
- A possible slip is named as the Contexts tab names what's unmatched, and counts once however many of my lines have it. The lines that I edited or removed still count as the files'.
- After a signal, it restores the terminal, prints the changes and ends by that signal within five seconds. The key that it was working on, and any typed since, change nothing.
- In the printed changes, apart from a tab, a character that could control the terminal is printed as U+FFFD.
- It exits with 0 after `q`, 130 after Ctrl-C, 1 if the files or the terminal can't be used, and 2 for a wrong command line.
