# Reviews

## 2027-01-09, of 0c37097
Three bugs: two of speed on the narrowed Clashes tab, and changes that are lost during such a wait. I saw no wrong winner, clash, example or free key.

I drove the program from `stet build` on a terminal of 80 by 24, unless a case needed more room.
- 200 random applications, each with five ticks, additions, edits or removals, against a model of my own that tries every situation. The Clashes tab's rows, order and counts, 1,897 examples, the words under Wins and the free keys all agreed.
- Files that are empty, cut short, joined with a byte-order mark inside, copied, linked or replaced while in use, and the program's own output as a file. Lines with tabs, escapes and no-break spaces.
- Conditions 999 deep and 3,000 wide, 2,000 rules, a sequence of 2,000 strokes, the extreme priorities and a tiny screen.
- Undoing a removal, undoing the only binding with a typed context's fact, and signals while it's idle and busy.
- 16 applications of 10,000 bindings, with up to 40 contexts ticked.

### Bug 1: with many contexts ticked, the Clashes tab takes minutes to open
Load what this prints. Each team's facts can be on only in its own panel or in a dialog.

    for t in range(40):
        print(f"context Panel {t}: panel == p{t} and not dialog")
        for f in range(10): print(f"always not t{t}.f{f} or panel == p{t} or dialog")
        for i in range(t * 250, t * 250 + 250):
            print(f"f{i % 20 + 1} f{i // 20 % 20 + 1} -> cmd{i} when t{t}.f{i % 10}")

Or this, which has no rules, and a context for each panel being the only one open.

    for t in range(40):
        others = " and ".join(f"not p{u}" for u in range(40) if u != t)
        print(f"context Only {t}: p{t} and {others}")
    for i in range(10000):
        print(f"f{i % 20 + 1} f{i // 20 % 20 + 1} -> cmd{i} when p{i // 250}")

Press `4`, tick the contexts from the top, and press `3`.

**Right:** `0 of 120000 rows` in under a second. The ticket says "With 10,000 bindings, the narrowed tab opens in under a second", and these have the size of the owner's application: 40 teams and about 125,000 rows.

**Seen:** the right count, after this many seconds with the screen frozen. Other runs shared the machine.

| Contexts ticked | 1 | 5 | 10 | 20 | 40 |
|-|-|-|-|-|-|
| First file | 0.1 | 0.4 | 1 | 6 | 44 to 56 |
| Second file | 0.01 | 0.3 | 2 | 16 | 394 |

Both files load in under a second, and with the same 40 ticks each other tab opens in a quarter of one or less. Ctrl-C does nothing until the wait is over.

### Bug 2: a signal during a long wait loses the changes
Load bug 1's first file. Press `b`, type `ctrl+e -> mine` and press Enter. Tick all 40 contexts, press `3`, and a second later send SIGTERM or SIGHUP. That's the natural way out, since Ctrl-C seems dead.

**Right:** it prints `new:1` and `+ ctrl+e -> mine`. NOTES.md says "The changes are also printed if a signal ends the program", and they're kept nowhere else.

**Seen:** after 5 seconds it restores the terminal and ends with `stopped: the grace period after a signal ran out` and `waits: cores not shown, because they're blocked: 1`. No change is printed. A signal while it's idle does print them.

### Bug 3: with many facts, one tick takes the Clashes tab over its second
Load what this prints, in which each command has a fact of its own. Press `4`, Space and `3`.

    print("context Editing: not dialog")
    for i in range(10000):
        print(f"f{i % 20 + 1} f{i // 20 % 20 + 1} -> cmd{i} when can{i} and not dialog")

**Right:** under a second, as for bug 1.

**Seen:** `120000 of 120000 rows` after 1.4 to 1.5 seconds, in three runs on an idle machine. Loading the file and finding all its clashes takes 0.2. It's a small miss, but of a stated limit.

### For the owner to decide
- **Should ticks drop shared starts?** This is NOTES.md's first question. With "Table selected" ticked in the demo, 8 of the 10 rows shown can't happen there, and three of those say "hides" in red. The ticket leaves such pairs out, but SPEC.md has them always reported.
- **Should the Clashes tab's example have more room?** It has six rows with the two names, however tall the terminal is, and the rest is cut with `…`. With paths such as `app/src/features/editing/shortcuts.keys` and six facts on, a binding's file and the ends of both sentences were lost. With 12 rules like `always team0.mode == a or team0.mode == b`, the ticked context's own fact was lost, and the last line ended at "a third …". Enter doesn't help, since a page's example is from any context.
- **Should the caption with nothing ticked change?** This is NOTES.md's second question. "These are listed whichever contexts are selected." is false of most rows now.
- **Should a line that begins with `+ `, `- ` or `; ` be refused, as one with `#` is?** The program prints a change as `+ ctrl+e -> b`. Pasted into a file as it is, that loads as a binding on `shift+= ctrl+e`, and `ctrl+e` is called free. `; ctrl+s -> old.save`, meant as a comment, loads too.
- **Should a tried line be able to clear a context's warning?** Tick `context Slip: s == tabel` beside `ctrl+d -> a when s == table`, and add `ctrl+e -> n when s == tabel`. The mark and the warning go, and `ctrl+d` is plainly free. Only the Changes tab still names the slip. NOTES.md's rule 10 asks for this.
- **Should a long wait be shown, and Ctrl-C end it?** README.md's logic puzzle is as it says: with 340 bindings over 80 facts, mine started in 15 seconds and had no page after 20 more.
