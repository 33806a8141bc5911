# Reviews

## 2027-01-09, of 0c37097
Three bugs: two of speed on the narrowed Clashes tab, and changes that are lost during such a wait. I saw no wrong winner, clash, example or free key.

I drove the program from `stet build` on a terminal of 80 by 24, unless a case needed more room.
- 200 random applications, each with five ticks, additions, edits or removals, against a model of my own that tries every situation. The Clashes tab's rows, order and counts, 1,897 examples, the words under Wins and the free keys all agreed.
- Files that are empty, cut short, joined with a byte-order mark inside, copied, linked or replaced while in use, and the program's own output as a file. Lines with tabs, escapes and no-break spaces.
- Conditions 999 deep and 3,000 wide, 2,000 rules, a sequence of 2,000 strokes, the extreme priorities and a tiny screen.
- Undoing a removal, undoing the only binding with a typed context's fact, and signals while it's idle and busy.
- 16 applications of 10,000 bindings, with up to 40 contexts ticked.

### Bug 1: with many contexts ticked, the Clashes tab takes minutes to open
Load what this prints. Each team's facts can be on only in its own panel or in a dialog.

    for t in range(40):
        print(f"context Panel {t}: panel == p{t} and not dialog")
        for f in range(10): print(f"always not t{t}.f{f} or panel == p{t} or dialog")
        for i in range(t * 250, t * 250 + 250):
            print(f"f{i % 20 + 1} f{i // 20 % 20 + 1} -> cmd{i} when t{t}.f{i % 10}")

Or this, which has no rules, and a context for each panel being the only one open.

    for t in range(40):
        others = " and ".join(f"not p{u}" for u in range(40) if u != t)
        print(f"context Only {t}: p{t} and {others}")
    for i in range(10000):
        print(f"f{i % 20 + 1} f{i // 20 % 20 + 1} -> cmd{i} when p{i // 250}")

Press `4`, tick the contexts from the top, and press `3`.

**Right:** `0 of 120000 rows` in under a second. The ticket says "With 10,000 bindings, the narrowed tab opens in under a second", and these have the size of the owner's application: 40 teams and about 125,000 rows.

**Seen:** the right count, after this many seconds with the screen frozen. Other runs shared the machine.

| Contexts ticked | 1 | 5 | 10 | 20 | 40 |
|-|-|-|-|-|-|
| First file | 0.1 | 0.4 | 1 | 6 | 44 to 56 |
| Second file | 0.01 | 0.3 | 2 | 16 | 394 |

Both files load in under a second, and with the same 40 ticks each other tab opens in a quarter of one or less. Ctrl-C does nothing until the wait is over.

### Bug 2: a signal during a long wait loses the changes
Load bug 1's first file. Press `b`, type `ctrl+e -> mine` and press Enter. Tick all 40 contexts, press `3`, and a second later send SIGTERM or SIGHUP. That's the natural way out, since Ctrl-C seems dead.

**Right:** it prints `new:1` and `+ ctrl+e -> mine`. NOTES.md says "The changes are also printed if a signal ends the program", and they're kept nowhere else.

**Seen:** after 5 seconds it restores the terminal and ends with `stopped: the grace period after a signal ran out` and `waits: cores not shown, because they're blocked: 1`. No change is printed. A signal while it's idle does print them.

### Bug 3: with many facts, one tick takes the Clashes tab over its second
Load what this prints, in which each command has a fact of its own. Press `4`, Space and `3`.

    print("context Editing: not dialog")
    for i in range(10000):
        print(f"f{i % 20 + 1} f{i // 20 % 20 + 1} -> cmd{i} when can{i} and not dialog")

**Right:** under a second, as for bug 1.

**Seen:** `120000 of 120000 rows` after 1.4 to 1.5 seconds, in three runs on an idle machine. Loading the file and finding all its clashes takes 0.2. It's a small miss, but of a stated limit.

### For the owner to decide
- **Should ticks drop shared starts?** This is NOTES.md's first question. With "Table selected" ticked in the demo, 8 of the 10 rows shown can't happen there, and three of those say "hides" in red. The ticket leaves such pairs out, but SPEC.md has them always reported.
- **Should the Clashes tab's example have more room?** It has six rows with the two names, however tall the terminal is, and the rest is cut with `…`. With paths such as `app/src/features/editing/shortcuts.keys` and six facts on, a binding's file and the ends of both sentences were lost. With 12 rules like `always team0.mode == a or team0.mode == b`, the ticked context's own fact was lost, and the last line ended at "a third …". Enter doesn't help, since a page's example is from any context.
- **Should the caption with nothing ticked change?** This is NOTES.md's second question. "These are listed whichever contexts are selected." is false of most rows now.
- **Should a line that begins with `+ `, `- ` or `; ` be refused, as one with `#` is?** The program prints a change as `+ ctrl+e -> b`. Pasted into a file as it is, that loads as a binding on `shift+= ctrl+e`, and `ctrl+e` is called free. `; ctrl+s -> old.save`, meant as a comment, loads too.
- **Should a tried line be able to clear a context's warning?** Tick `context Slip: s == tabel` beside `ctrl+d -> a when s == table`, and add `ctrl+e -> n when s == tabel`. The mark and the warning go, and `ctrl+d` is plainly free. Only the Changes tab still names the slip. NOTES.md's rule 10 asks for this.
- **Should a long wait be shown, and Ctrl-C end it?** README.md's logic puzzle is as it says: with 340 bindings over 80 facts, mine started in 15 seconds and had no page after 20 more.

## 2027-01-09, second review, of 2eb4cf3
Four more bugs: one ordinary binding can stall the program for minutes, changes are slow with many ticks, and a paste and a number pad key are each taken for something else. The code hasn't changed since the review above, so its bugs and questions stand.

I drove the program from `stet build` on a terminal, and looked where that review didn't.
- Short files whose conditions, contexts or rules are an `or` of `and`s, with 6 to 40 parts.
- Pages, the keyboard and changes in 15 shapes of application with 10,000 bindings, with none, one and 40 contexts ticked. Apart from bug 2, the slowest answer took 3 seconds.
- 150 runs of 250 random keys, typed lines and resizes on the demo. None panicked. Each time I made the printed changes in copies of the files and loaded those, and the Commands and Clashes tabs had the same rows.
- About 250 key codes on the Keys tab, plain and in kitty's protocol, pastes, and Ctrl-Z and `fg` with a change in force.
- Files in Latin-1 and UTF-16, with 3,000 bad lines, from a pipe, and with an escape in their name.

### Bug 1: a file of one binding takes minutes to start, and as long again for a key press
Load the one line that this prints. It saves if any of 12 editors has the focus and can be saved.

    print("ctrl+s -> file.save when " + " or ".join(
        f"(e{t}.focus and e{t}.dirty and not e{t}.read_only)" for t in range(12)))

**Right:** the Commands tab at once, with `always` under Wins, since nothing else is bound. README.md warns of logic puzzles with hundreds of bindings on a key, but this has no rival and no rule, and no fact appears twice.

**Seen:** a blank screen for this many seconds. Up to 12 editors, I then pressed Down, which took as long again.

| Editors | 6 | 8 | 10 | 12 | 14 |
|-|-|-|-|-|-|
| Seconds | 0.02 | 0.5 | 5 | 44 | 400 |

A context of that shape does it too, after a quick start. Load what this prints, and press `2` and Ctrl-S.

    teams = range(22)
    print("context Unsaved: " + " or ".join(f"(e{t}.focus and e{t}.dirty)" for t in teams))
    print("ctrl+s -> file.save")
    for t in teams: print(f"ctrl+s -> e{t}.save when e{t}.focus and e{t}.dirty")

That key took 2 seconds with 16 teams, 37 with 20 and 149 with 22. With the owner's 40, I gave up after 400, with nothing ticked. A rule of that shape grew at the same rate, and so did a binding with `not (a and b) and not (c and d) and …`.

### Bug 2: with many contexts ticked, a change or an undo takes seconds
Load the second file of the first review's bug 1, the one with `context Only …`. Tick all 40 contexts, press `1` and `b`, type `f1 -> mine` and press Enter.

**Right:** under a second. The ticket for trying changes (8f15724) says "With 10,000 bindings, a change or an undo takes under a second".

**Seen:** 4.7 seconds, against 2 with 20 ticks and 0.02 with none. While that change is in force, adding the unrelated `ctrl+e -> other` takes 4.7 too, and so does undoing that. That bug's first file takes 1.2. With the same contexts and 2,000 shortcuts after `ctrl+k`, binding that key took 13. The Clashes tab is never opened.

### Bug 3: of two pasted bindings, the second is swallowed by the first's comment
In the demo, press `b`, paste these two lines and press Enter.

    ctrl+e -> edit.comment when selection // for review
    ctrl+g -> table.group_rows when selection == table and not read_only

**Right:** it's refused with a reason, as it is without the comment. README.md says that what's typed "has to be one binding", and NOTES.md that "A typed line can't hold a line ending" and "No binding is silently left out".

**Seen:** the prompt shows only the end of the second line, and accepts it. There's one change, whose comment holds the whole second binding, and it's listed and printed that way. `ctrl+g` is still "Free in every selected context."

### Bug 4: pressing a shortcut on the number pad answers for another key
Load `ctrl+numpad_add -> view.zoom_in`, press `2`, and press Ctrl and the pad's `+`. I sent `ESC [ 57413;133u`, which is that key in kitty's protocol. The program asks for that protocol.

**Right:** `ctrl+numpad_add`, "A complete shortcut.", as when it's spelled after `/`. README.md says "You can also press a shortcut itself, if your terminal passes it on", and this code is the pad's alone.

**Seen:** `ctrl+shift+=`, "Free in every selected context." Likewise `ctrl+numpad0` (`ESC [ 57399;133u`) is answered as `ctrl+0`. Only the name above the keyboard shows that it's another key.

### For the owner to decide
- **Should `none` be refused as a value, as `off` and `false` are?** `selection == none` means that `selection` is on. So with `ctrl+a -> select_all when selection == none`, and `context Nothing selected: not selection` ticked, `ctrl+a` is called free, with no mark or warning. It's also said to clash with a `ctrl+a` binding `when selection`. That follows README.md, but isn't what the writer meant.
- **Should the Keys tab say when a pressed key could be another?** Many terminals send Ctrl-/ as the byte 0x1F. With `ctrl+/ -> edit.comment` loaded, that byte is answered as `ctrl+shift+-`, "Free in every selected context."
- **Should plain letters be offered in place of Tab?** The demo's page for table.next_cell offers `` ` ``, `q`, `1` and `w` among its eight, and binding one would stop it from typing in the editor. NOTES.md holds them back only for a stroke such as `ctrl+k`.
