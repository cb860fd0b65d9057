# Cut a Puzzle Gate

Carve a flat garden gate into interlocking wooden pieces that only slide out in the order you intend. After each cut, the page tries every way of sliding them, and shows you any shortcut that it finds. A sound gate can be sent to a friend, as a heap of parts to fit back together.

It's written in Stet, whose pages are experimental. It has only been tried in Chromium.

    stet run --watch     # serves it at http://127.0.0.1:8080
    stet test            # runs the tests, some of them in Chromium
    stet test --scripts  # also drives the built site, which needs Python 3
    stet prove           # proves the claims
    stet release         # writes the site to site/dist, to serve from any folder

## Using it

- **Carve.** Drag out of a piece to grow it, cut a new piece, or chisel a gap. Click the frame to open or close it. Drag the list into your secret order. A gate is 4 to 8 cells each way, with up to 8 pieces. The size buttons stay where they are when they're pressed, so in a window of up to 860 pixels across they keep to its foot.
- **Watch** plays the shortcut, the solution, or the slides that end with a piece hooked. **Find a fix** looks for one cell to change that would force your order. **Slide by hand** lets you try the gate yourself.
- **Pin** the cells that you care about, and nothing that the page suggests will change them. **Finish it for me** looks for a few other cells to change that make a rough gate sound.
- **Hand it to a friend** gives you a link, once the order is forced. They drag pieces from the heap to an opening, and slide them until only the flowers show. They can be shown how, or ask for a hint, which also tells them if a piece has to come out again. **Put it there** slides the hinted piece home for them.
- **A double click** that closes a dialog counts once. After a click or tap closes one, another within 20 pixels and half a second does nothing.
- **By keyboard,** arrows move, and Space puts a tool down and lifts it. Each cell is saved as it's cut, and Escape takes the stroke back while the tool is down. While a piece is carried, Tab and Shift+Tab stop at the gate, and skip the pieces in it. Ctrl+Z undoes. Each board lists its keys when it has the focus.

Your gate is saved in the browser. A cut with a mouse or a finger is saved, and searched, when you let go. Two tabs share that gate, and a change in another tab ends Undo in this one.

A friend's try is saved in their browser too, one for each link, whenever a piece comes in, moves or goes out. A piece that was in the air is back on the heap when they return. "Start over" empties just that link's try. Two tabs with one link don't follow each other, and the one with the latest move is what's kept. A try that can't be read, or has a piece where none could be, starts from the heap. If the browser won't save, the page says so and plays on, and the last try that it did save is the one that comes back.

## Strokes

- With any tool, a stroke changes only cells that the pointer or cursor passes over, with no slack. It can leave the gate, and carries on if it comes back. One that begins on the frame cuts only the frame, and one that begins inside cuts only inside.
- A quick drag counts as a straight line between the places where the pointer was seen, and skips no cell. Exactly through a corner, it takes one of the two cells beside that.
- A piece that's grown out of the gate and back in somewhere else is held back until the stroke joins it up, like any cut that would split it.
- The arrow keys do nothing while a pointer is making a stroke.

## How a gate moves

- Pieces slide up, down, left or right, and never turn. A piece shoves whatever is in its way, so several can move together.
- A piece is out, and is lifted away, once none of it is within the frame's outer edge.
- A piece **slides free** if, from where it comes clear, it could be slid right away by itself. It may change direction, but moves by whole cells, stays outside the frame's outer edge, and passes through no piece. The others stand where that push left them.
- The order is only forced if some solution has every piece slide free. The shortest of those is shown, with each piece going as far as where it comes clear, so sliding free adds no slides or positions to its counts. A gate that fails only this "won't slide apart", and the page names the first piece that never can. Shortcuts, stuck gates and sliding a piece out by hand take no notice of hooks.
- A shortcut is any piece coming out while one before it in the order is still in. Two that come out on the same step count as one too.
- The search stops at 20,000 positions, or 300,000 if you ask it to go deeper. It then says that it can't tell. The deeper limit is only for the gate that you asked about. A friend's page searches their gate again to that limit, and gives hints only if it's forced.
- A piece from the heap is held in line with an opening, either over the gate or no more than two cells clear of the frame. It slides toward where it's held. Its first step may shove other pieces, and after that it stops at any that it meets. One that's dropped over the heap is put back, however close that is.
- On either screen, a piece only comes in where it could slide to from far away, which is "slides free" in reverse. A way in that fails this counts as none, so a piece that's held over a closed pocket takes another way that it's in line with, or stays out.
- A rebuilt gate is whole when its pieces cover just the cells that the maker's did, in any arrangement.

## Hints

- Hints go by the maker's own arrangement, even where two pieces have one shape.
- At a dead end that isn't just a piece going in too soon, the hint says that the pieces can't all get home, and names one to slide out again, which may be home itself. If pieces that go in before that one aren't home, it lists them all by the alphabet, to be brought home next.

## Putting a hinted piece in

- A hint that says a piece "goes in next" or "belongs in the outline" comes with "Put it there". No other hint does. It can be used any number of times.
- It brings that piece home, from the heap or from wherever it is in the gate, and every other piece ends where it was. It goes by how the pieces lie at the press. A piece that's in the air goes back on the heap.
- The piece slides there by moves that a friend could make, and never drops in from above. Others may step aside, or even slide out, and then come back, but none is lifted out of a hook. Only the end is saved, as one move.
- The hint and its button then go, even if the piece was already home. The focus goes to "Hint", unless the gate is whole.
- If other pieces lie in the outline, nothing moves, the hint stays, and the page names the first by the alphabet.
- **It's also refused if no slides could make that position,** as when the piece at home would lock in one that's astray. Nothing moves, the hint stays, and the page says to move the others first. That never happens while the others in the gate are home.
- The page says "Thinking…" while it looks for the slides. A slide in that time makes it look again from there. It's called off if the hint goes, or the friend leaves that link.

## Pins

- A stroke of the Pin tool pins the cells that it crosses, or unpins them if it began on a pin. Any cell but a corner can be pinned. "Clear pins" removes them all.
- Your own cuts still change a pinned cell, and the pin stays. Pins show only on the carving board, and change no verdict and no link.
- Pins are saved, undone and redone with the gate. Resizing moves a pin on the right or bottom side with that side, and drops one whose cell is cut off. "New gate" clears them, and a gate that was saved before there were pins has none.

## Finishing a gate

- "Finish it for me" comes with every verdict but "The order is forced". A gate of fewer than two pieces has no verdict.
- An offer is a gate that the ordinary search calls forced. It has your size and woods, and differs in at most 12 cells, counting the frame's. None of those is pinned, and each piece keeps at least half of its cells where they were. It has your order, unless you tick "It may change my order". That box isn't saved.
- If "Find a fix" has a fix, the offer changes one cell at most. Otherwise it needn't be the fewest.
- It ends by itself, and then gives the same answer for the same gate, pins and box. "Stop" offers the best so far. Any change to the gate, the pins or the box ends it and drops its offer, and Undo doesn't bring that back.
- The board shows the offer with each changed cell marked, and flips between that and yours. Your gate doesn't change until you press "Use it", which keeps your pins and is one step to undo.
- Only your own gate can be cut, so a cutting tool's first press on the offer just flips the board to yours. The Pin tool works on either.

It tries every change to one cell, then to two, and so on, for a fifth of its work. After that it takes a random walk from a fixed seed, and ends once a quarter of its work has gone by without a smaller offer. **Its limit** is a count of two billion steps of work, and not a time. In Chromium on a desktop machine, gates of 8 by 8 used that up in 10 to 13 seconds, and a slower device takes longer to give the same answer. "No way to finish it was found" doesn't mean that there's none.

This is how many of 40 rough gates it finished, with no pins, and the median change. They were blobs that left 10 to 25% of the gate empty, with one or two openings and a random order. slow/rates.stet prints the table.

| Size | Pieces | In their own order | With the box ticked |
|-|-|-|-|
| 5 by 5 | 3 | 40 (6 cells) | 40 (2 cells) |
| 5 by 5 | 4 | 29 (6 cells) | 40 (3 cells) |
| 6 by 6 | 4 | 17 (7 cells) | 38 (3 cells) |
| 6 by 6 | 5 | 3 (7 cells) | 32 (6 cells) |
| 7 by 7 | 5 | 0 | 34 (7 cells) |
| 8 by 8 | 6 | 0 | 6 (9 cells) |
| 8 by 8 | 8 | 0 | 1 (7 cells) |

## Its limits

- A piece has to slide free by itself. One that would need another piece to move after it comes clear, or would have to dip back within the frame's outer edge, counts as hooked, though a person might get it out.
- A maker has one gate. "New gate" takes its place, and after a reload, or a change in another tab, Undo can't bring the old one back.
- A link and its woods keep the order from a glance, and no more. The link holds the whole design, lightly disguised. New pieces get their woods in a fixed order, so a friend who knows the page can guess the order of a gate whose list was never rearranged.
- "Put it there" doesn't ask whether the gate can still be finished. If another piece is astray, the next hint may say that one has to come out again.
- "Find a fix" gives each one-cell change a search of 4,000 positions, so it passes over a fix that leaves the gate looser than that.
- Past its first few changes, "Finish it for me" keeps to gates with at most 2,000 positions between one piece leaving and the next. So it may miss a way to finish a very roomy gate.

## The rules that it keeps

**Proved** means that the compiler has shown it for every input. **Checked** means that the page tests its own answer each time, and stops with an error (a panic) if it's wrong. The proofs say nothing of a call that panics or never ends. site/src/physics.stet and bench_terms.stet define the words that the claims use.

| Rule | How it's kept |
|-|-|
| Every piece is connected | **Proved** of every piece that the page can hold, whether it was carved, saved or read from a link. It's also proved that a connected shape is never taken for a split one (shape.stet). |
| Slides move by whole cells, and pass through nothing | **Proved** of every push, in the search, a replay or someone's hands. Each step is one cell, and leaves no piece overlapping another or the frame. A push is only refused if no group could make it (sliding.stet, replay.stet, bench.stet). |
| A shortcut comes with moves that can be replayed | **Checked on every search,** which makes the moves again from the assembled gate before it reports them. It's proved that nothing is reported without that, and that the last move frees a piece out of turn (search.stet). |
| The order is only called forced if the search finished | **Proved.** A gate that's called forced has just the number of positions that the search reports, which is within the limit, and no run of slides, by single pieces or by any groups, frees a piece out of turn. Its solution is replayed, as a shortcut is, and empties the frame. The search only gives up on a gate that really has more positions than the limit (search.stet, search_proof.stet). |
| A forced gate comes apart by sliding alone | **Checked on every search,** which tries each piece of the solution from where it comes clear. It's proved that no gate is called forced without that, and that the check passes just the pieces that slide free. If a gate "won't slide apart", it's proved that it has no shortcut, that it could be emptied by lifting, and that its replay slides free as many pieces as any slides could (freeing.stet, search.stet). |
| A sound gate can be rebuilt from the heap | **Proved** of every gate that's called forced. Undoing its solution, by letting pieces in and pushing them, brings every piece home, and that counts as whole (rebuild_proof.stet). That a pointer or the keys can make those moves is only tested, and so is that hints and "Put it there" alone can rebuild it. |
| Pieces only come in through the openings, and where they could have slid to | **Proved,** whoever moves them. A piece is lined up clear of the frame, at a place that it could slide to from far away, and pushed in a cell at a time. One that's held in line with such a way in, over the gate or just short of it, is never refused, and one that's held far off stays out (bench.stet). A saved try is taken as it lies, and isn't asked how its pieces came in. How far it slides, which of two ways in it takes, and that it's put back if it's dropped over the heap, are only tested. |
| A piece in someone's hands never skips a cell | **Proved** of the positions that are handed to the drawing, which are one push apart however fast the drag. A drag only pushes its piece toward the pointer, and stops only when no such push can be made (bench.stet, motion.stet). Drawing them is only tested. |
| "Put it there" leaves every other piece where it was, and lifts none out of a hook | **Checked on every press,** which makes the same moves as a friend's hands, so the rules above hold of them too. It's proved that the check only passes with the piece home, every other where it was, and each that went out having slid free (motion.stet). It's also proved that a piece in the outline is always found, and that it's the first of those by the alphabet (homing.stet). Finding the slides, and refusing only when there are none, are only tested, at every position of one small gate. |
| A gate is whole when its pieces cover just the maker's cells | **Proved,** both ways (bench.stet, bench_proof.stet). |
| A friend comes back to the position that they left | **Proved** that any position that hands can make is taken up again just as it was, and that a saved one is refused if it has a piece in another, in the frame's wood or clear of the frame (bench.stet). Saving it at each move, under the right link, and reading it back are only tested. |
| A cut changes only what it's asked to | **Proved** of carving, opening the frame, resizing, reordering and removing. The other pieces keep their order, and a cut is only refused if it would really split the piece that it names (carving_rules.stet). A pinning stroke cuts nothing, and a cutting stroke moves no pin (stroke.stet). Resizing moves and drops pins as "Pins" says (sketch.stet). That a stroke makes its cut with the right wood, and that reordering or removing a piece keeps the pins, are only tested. |
| A stroke changes no cell or pin that it didn't pass over | **Proved** for the places that it's given, and the straight lines between them. So is that it skips no cell on those lines (stroke.stet, line.stet). That the page gives it the place of the pointer or the cursor is only tested. |
| A suggested fix works | **Proved** to change no other cell, to keep the order, to have no shortcut and to let every piece slide free (fix_rules.stet). Finding the fixes is only tested, against a plain model and on each side of the 4,000 limit. |
| Nothing that's suggested changes a pinned cell | **Proved** of every fix and every offer, for the pins that it was asked with (fix_rules.stet, offer.stet). That the page passes on the pins, and drops a suggestion when they change, is only tested. |
| An offered gate is forced, and is still the maker's sketch | **Checked on every offer,** by the ordinary search. It's proved that no offer can be made unless it keeps its order and slides apart within 20,000 positions, has the maker's size and woods, keeps half of each piece in place, changes at most 12 cells, and has the maker's order unless they freed it. So is that it lists just the cells that differ (offer.stet). Finding one is only tested. |

It's also proved that a gate that's called stuck can't be emptied, and that its replay takes out as many pieces as any slides could.

**No hint is proved right.** Hints work from a list of the positions that the maker's gate can be slid to, and only that list is proved. It leaves out other ways to make the gate whole, such as swapping two pieces of one shape. So with two such pieces, a hint may say to take out one that could have stayed. Choosing the hint, and the pieces that it names, is only tested, at every position of one small gate.

**Only tested:**
- That a search or a cut ends, and doesn't panic.
- That a replay has as few slides as there can be. That and the verdict are compared with a plain model that shares none of the search's code.
- The limits of 20,000 and 300,000, and that each search is given the right one.
- That a saved gate, its pins or a link reads back, at every size.
- That "Finish it for me" ends, gives the same answer again, and changes one cell at most if there's a fix. The quick gauge that guides it is compared with the search, and it would panic if the gauge passed a gate that can't be offered.
- That the maker's gate doesn't change until they press "Use it", and that any change ends the looking and drops the offer.
- That the latest move of two tabs is kept, and that a try, the maker's gate, "Slide by hand" and "Show me how" leave each other alone.
- That "Put it there" comes with just the right hints, is given the hinted piece, and touches neither the maker's gate nor another link's try.
- That the labels and lists on a friend's screen don't show the order, and that their Undo key leaves the maker's gate alone.
- That the size buttons stay where they are, in seven sizes of window, and that a second press does nothing after a dialog closes.
- All that's drawn, the counts and names in the page's sentences, that the verdict on the screen is for the gate that's saved, and every gesture, hint and undo.
- That the built site works from a subfolder, with the search in a real worker or without one (test/built_site.py).

## The code

All of it is in site/src, and a file's tests are beside it. The page never runs rebuild_proof.stet, which is there to be proved. slow/ makes the rough gates that the finisher is tried on.

| Part | Files |
|-|-|
| Gates | grid, shape, gate, carving, sketch, stroke, line, line_proof, notation, link, patterns |
| Sliding | physics, sliding, freeing, freeing_proof, replay, search, search_proof, mending |
| Finishing | offer, finishing, draft, gauge, sweep, wander |
| Sliding by hand | bench, bench_terms, bench_proof, homing, motion, friend |
| Words and geometry | wording, advice, outline, viewport |
| State | design, inspection, finishes, hands, second_press |
| Views | app, workshop, rebuild, and their parts: stage, garden, carver, verdict_card, order_list, mends, finish_bar, player, hands_on, heap, gallery, handover |

Of Stet's parts, it uses the look, icons, tabs, dialogs, tooltips, shortcuts, undo and sortable, whose dragging also lifts pieces from the heap. It leaves out toasts, since a refusal or an offer belongs beside the board where it happened. Pieces in the gate don't use sortable's dragging, since they slide at once under a finger, and each finger has to be told apart.
