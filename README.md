# Cut a Puzzle Gate

This web page lets you carve a flat garden gate into interlocking wooden pieces that only slide out in the order you intend. After each cut, it tries every way of sliding them, and shows you any shortcut that it finds. When there's none and the gate comes apart, the order is **forced**. You can then send the gate to a friend, as a heap of parts to fit back together.

It's written in Stet, whose pages are experimental, and it has only been tried in Chromium.

## Running it

    stet run --watch     # serves it at http://127.0.0.1:8080
    stet test            # runs the tests, some of them in Chromium
    stet test --scripts  # also drives the built site, which needs Python 3
    stet prove           # proves the claims
    stet release         # writes the site to site/dist, to serve from any folder

## An example

1. Run `stet run --watch`, and open http://127.0.0.1:8080. A first visit shows a gate called Leaky Latch, and says "There's a shortcut", since "Walnut can come out before Oak, in 8 slides."
2. Press **Show me** to watch Walnut escape.
3. Press **Find a fix**, and then its one suggestion, **Grow Birch here**. The page now says "The order is forced", having tried all 370 positions.
4. Press **Hand it to a friend**. **Copy link** gives you the link to send, and **Try it yourself** opens it. Press that, and you see an empty frame and a heap of five pieces.
5. A friend would drag each piece to an opening, and slide them about until only the flowers show. To be quick, press **Hint**, which says that Cherry goes in next, and then **Put it there**.
6. Press those two again for Plum, Birch, Walnut and Oak. The page says "The gate is whole", and the gate swings open.

To carve your own, drag out of a piece to grow it, or choose a tool to cut a new piece or chisel a gap. Click the frame to open or close it, and drag the list into your secret order. **Watch** plays the moves behind the verdict, and **Slide by hand** lets you try the gate yourself. **Finish it for me** looks for a few cells to change that would force the order, and leaves alone any that you **Pin**.

## What's proved, checked and tested

### Proved

The compiler has shown these for every input, though it says nothing of a call that panics or never ends.

- **Every piece is connected,** whether it was carved, saved or read from a link. A connected shape is never taken for a split one (shape.stet).
- **Slides move by whole cells, and pass through nothing,** in the search, in a replay or by hand. A push is only refused if no group could make it (sliding.stet, replay.stet, bench.stet).
- **The order is only called forced if the search finished.** The gate then has just the number of positions that's reported, which is within the limit, and no slides of any pieces or groups free one out of turn. The search only gives up on a gate that really has more positions than the limit (search.stet, search_proof.stet).
- **A stuck gate can't be emptied,** and its replay takes out as many pieces as any slides could. A gate that "won't slide apart" has no shortcut, and could be emptied if hooks were ignored. Its replay slides free as many pieces as any slides could (search.stet).
- **A forced gate can be rebuilt from the heap.** Undoing its solution brings every piece home, and that counts as whole (rebuild_proof.stet). A gate is whole if, and only if, its pieces cover just the maker's cells, in any arrangement (bench.stet, bench_proof.stet).
- **Pieces only come in through the openings,** a cell at a time, from a place that they could slide to from far away. A piece that's held in line with such a way in, over the gate or just short of it, is never refused, and one that's held far off stays out (bench.stet).
- **A piece in someone's hands never skips a cell** in the positions that are handed to the drawing. A drag only pushes it toward the pointer, and only stops when no such push can be made (bench.stet, motion.stet).
- **Any position that hands can make can be taken up again** just as it was. A saved one is refused if it has a piece in another, in the frame's wood or clear of the frame (bench.stet).
- **If other pieces lie in a hint's outline, one is always found,** and it's the first by the alphabet (homing.stet).
- **Carving, opening the frame, resizing, reordering and removing change only what they're asked to.** The other pieces keep their order, and a cut is only refused if it would really split the piece that it names (carving_rules.stet). Resizing moves and drops pins as "Pins" says below (sketch.stet).
- **A stroke changes no cell or pin off its path,** which is the straight lines between the places that it's given, and it skips no cell on them. Pinning cuts nothing, and cutting moves no pin (stroke.stet, line.stet).
- **A fix works.** It changes only its own cell, keeps the order, leaves no shortcut and lets every piece slide free (fix_rules.stet).
- **No fix or offer changes a cell that was pinned** when it was asked for (fix_rules.stet, offer.stet).

### Checked as it runs

The page tests each of these answers before it shows it, and stops with an error (a panic) if it's wrong. It's proved that no answer can be given unless it has passed.

- **A shortcut comes with moves that can be replayed.** Every search makes them again from the assembled gate, and the last has to free a piece out of turn (search.stet).
- **A forced gate comes apart by sliding alone.** Its solution is replayed, and has to empty the frame with every piece sliding free. It's proved that this check passes just the pieces that do slide free (search.stet, freeing.stet).
- **"Put it there" moves just one piece.** Every press makes the same moves as a friend's hands. The piece has to end at home, every other has to end where it was, and each that went out has to have slid free (motion.stet).
- **An offer is forced, and is still your gate.** The ordinary search has to call it forced within 20,000 positions. It has your size and woods, keeps at least half of each piece in place, and has your order unless you freed it. It changes at most 12 cells, counting the frame's, and lists just those (offer.stet).

### Only tested

- **The search.** Tests show that a search or a cut ends without a panic, and that each search is given the right limit. The verdict, and that a replay has as few slides as there can be, are compared with a plain model that shares none of the search's code.
- **Finding a fix or an offer.** Fixes are compared with that model, and tried on each side of their limit. Tests show that "Finish it for me" keeps the rules under "Fixes and offers", and that the page passes on the pins and drops a suggestion when they change. The quick gauge that guides it is compared with the search, and the page would panic if the gauge passed a gate that can't be offered.
- **Hints.** No hint is proved right, though the list of positions that hints work from is. Choosing a hint and the pieces that it names, finding the slides for "Put it there", and refusing only when there are none, are tested at every position of one small gate. Other tests show that the button comes with the right hints and is given the hinted piece, and that those two alone can rebuild a gate.
- **Gestures.** No gesture is proved. Tests show that a pointer or the keys can rebuild a gate, and that a stroke is given their place and cuts with the right wood. They cover how far a piece slides in, which way in it takes, putting it back, Undo, the size buttons in seven windows, and a second press after a dialog.
- **Saving.** Tests show that a gate, its pins and a link read back at every size, and that reordering or removing a piece keeps the pins. They show that a try is saved at each move under the right link, and read back, in one tab or two. They also show that a try, another link's try, the maker's gate, "Slide by hand" and "Show me how" leave each other alone, even at a friend's Undo key or "Put it there".
- **The screen.** All that's drawn, and the counts and names in its sentences, are only tested. So is that the verdict is for the gate that's saved, and that a friend's labels and lists don't show the order.
- **The built site.** test/built_site.py runs it from a subfolder, with a real worker and without one.

## The rules

### How a gate moves

- A gate is 4 to 8 cells each way, with up to 8 pieces. It needs two pieces to have a verdict, and has to be forced to be handed to a friend.
- Pieces slide up, down, left or right, and never turn. A piece shoves whatever is in its way, so several can move together. It's **out**, and is taken away, once none of it is within the frame's outer edge.
- A **shortcut** is any piece coming out while one before it in the order is still in. Two that come out on the same step count as one too.
- A piece **slides free** if, from where it comes clear, it could be slid right away by itself. It may change direction, but it moves by whole cells, stays outside the frame's outer edge, and passes through no piece. The others stand where that push left them. Any other piece is **hooked**, even if a person could get it out by moving another or by dipping back within that edge.
- The order is only forced if some solution has every piece slide free. The shortest is shown, with each piece going as far as where it comes clear, so sliding free adds no slides or positions. A gate that fails only this "won't slide apart", and the page names the first piece that never can. Shortcuts, stuck gates and sliding a piece out by hand take no notice of hooks.
- The search stops at 20,000 positions, and then says that it can't tell. "Search deeper" raises that to 300,000, for just the gate that you asked about.

### Carving

- With any tool, a stroke changes only the cells that the pointer or cursor passes over, with no slack. A quick drag counts as a straight line between the places where the pointer was seen. Exactly through a corner, it takes one of the two cells beside that.
- A stroke can leave the gate, and carries on if it comes back. A cut that begins on the frame cuts only the frame, and one that begins inside cuts only inside.
- A cut that would split a piece is held back until the stroke joins it up, as when a piece is grown out of the gate and back in somewhere else.
- A cut with a mouse or a finger is saved, and searched, when you let go. The arrow keys do nothing until then.
- On the keyboard, the arrows move, and Space puts the tool down and lifts it. Each cell is saved as it's cut, and Escape takes the stroke back while the tool is down. Ctrl+Z undoes. Each board lists its keys when it has the focus.
- The size buttons stay where they are when they're pressed, so in a window of up to 860 pixels across they keep to its foot.
- After a click or tap closes a dialog, another within 20 pixels and half a second does nothing.

### Pins

- A stroke of the Pin tool pins the cells that it crosses, or unpins them if it began on a pin. Any cell but a corner can be pinned, and "Clear pins" and "New gate" remove them all.
- Your own cuts still change a pinned cell, and the pin stays. Pins show only on the carving board, and change no verdict and no link.
- Resizing moves a pin on the right or bottom side with that side, and drops one whose cell is cut off.
- Pins are saved, undone and redone with the gate. A gate that was saved before there were pins has none.

### Fixes and offers

- "Find a fix" looks for one cell to change that would force your order.
- "Finish it for me" comes with every verdict but "The order is forced". Its **offer** keeps your order unless you tick "It may change my order", and that box isn't saved. If there's a fix, the offer changes one cell at most. Otherwise it needn't be the fewest.
- It ends by itself, and then gives the same answer for the same gate, pins and box. "Stop" offers the best so far. Any change to the gate, the pins or the box ends it and drops its offer, and Undo doesn't bring that back.
- The board shows the offer with each changed cell marked, and flips between that and yours. A cutting tool's first press on the offer just flips to yours, while the Pin tool works on either.
- Your gate doesn't change until you press "Use it", which keeps your pins and is one step to undo.

### Sliding by hand, on either screen

- A piece from the heap is held in line with an opening, either over the gate or no more than two cells clear of the frame, and slides toward where it's held. Its first step may shove other pieces, and after that it stops at any that it meets.
- It only comes in where it could slide to from far away, which is sliding free in reverse. So a piece that's held over a closed pocket takes another way in that it's in line with, or stays out.
- A piece that's dropped over the heap is put back, however close that is to the gate.
- While a piece is carried, Tab and Shift+Tab stop at the gate, and skip the pieces in it.

### Hints and "Put it there"

- A friend's page searches the gate again, to 300,000 positions, and only gives hints and "Show me how" if it's forced.
- A hint says if a piece has to come out again. At a dead end that isn't just a piece going in too soon, it says that the pieces can't all get home, and names one to slide out, which may be home itself. If pieces that go in before that one aren't home, it lists them by the alphabet, to be brought home next.
- Just the hints that say a piece "goes in next" or "belongs in the outline" come with "Put it there", which can be used any number of times.
- It slides that piece home, from the heap or from wherever it lies at the press, and never drops it in from above. Others may step aside, or even slide out, and then come back. A piece that's in the air goes back on the heap. Only the end is saved, as one move.
- The hint and its button then go, even if the piece was already home. The focus goes to "Hint", unless the gate is whole.
- If it's refused, nothing moves and the hint stays. That happens if other pieces lie in the outline, and the page names the first by the alphabet. It also happens if no slides could make that position, as when the piece at home would lock in one that's astray, and the page says to move the others first. That's never so while the others in the gate are home.
- The page says "Thinking…" while it looks for the slides. A slide in that time makes it look again from there. It's called off if the hint goes, or the friend leaves that link.

### Saving

- Your gate is saved in the browser, and two tabs share it. A change in another tab ends Undo in this one.
- A friend's try is saved in their browser, one for each link, whenever a piece comes in, moves or goes out. A piece that was in the air is back on the heap when they return. "Start over" empties just that link's try.
- Two tabs with one link don't follow each other, and the one with the latest move is what's kept.
- A saved try opens as it lies, and isn't asked how its pieces came in. One that can't be read, or has a piece where none could be, starts from the heap.
- If the browser won't save, the page says so and plays on. The last try that it did save is the one that comes back.

## Its limits

- A maker has one gate. "New gate" takes its place, and after a reload, or a change in another tab, Undo can't bring the old one back.
- Two presses on a piece's × remove it and the next one, whose × has taken its place. Undo brings each back.
- A link holds the whole design, lightly disguised, so it only keeps the order from a glance. New pieces get their woods in a fixed order, so a friend who knows the page can guess the order of a gate whose list was never rearranged.
- Hints go by the maker's own arrangement. So if two pieces have one shape, a hint may say to take out one that could have stayed.
- "Put it there" doesn't ask whether the gate can still be finished. If another piece is astray, the next hint may say that one has to come out again.
- "Find a fix" gives each change a search of 4,000 positions, so it passes over a fix that leaves the gate looser than that.
- "Finish it for me" can miss a way to finish a gate, so "No way to finish it was found" doesn't mean that there's none. For a fifth of its work it tries every change to one cell, then to two, and so on. Then it takes a random walk from a fixed seed, among gates with at most 2,000 positions between one piece leaving and the next, so it may miss a very roomy one. It ends once a quarter of its work has gone by without a smaller offer.
- That work is limited to two billion steps, and not to a time. In Chromium on a desktop machine, gates of 8 by 8 used it up in 10 to 13 seconds. A slower device takes longer to give the same answer.

The table shows how many of 40 rough gates it finished, with no pins, and the median change. They were blobs that left 10 to 25% of the gate empty, with one or two openings and a random order.

| Size | Pieces | In their own order | With the box ticked |
|-|-|-|-|
| 5 by 5 | 3 | 40 (6 cells) | 40 (2 cells) |
| 5 by 5 | 4 | 29 (6 cells) | 40 (3 cells) |
| 6 by 6 | 4 | 17 (7 cells) | 38 (3 cells) |
| 6 by 6 | 5 | 3 (7 cells) | 32 (6 cells) |
| 7 by 7 | 5 | 0 | 34 (7 cells) |
| 8 by 8 | 6 | 0 | 6 (9 cells) |
| 8 by 8 | 8 | 0 | 1 (7 cells) |

## The code

The page is in site/src, and starts at app.stet. Rules are plain functions, state is what the page remembers, and views draw it. Where files share a name, the ending says which each one has.

| Part | Rules | State | Views |
|-|-|-|-|
| Gates | grid, shape, gate, sketch, notation, link, patterns | design | gallery, order_list, size_controls, handover |
| Carving | carving_rules, stroke, line | carving_state | carving_view |
| The search | sliding, freeing, replay, search, wording | inspection | verdict_card, player (with its own state) |
| Find a fix | fix_rules | fix_state | fix_view |
| Finish it for me | finish_rules, offer, draft, gauge, sweep, wander | finish_state | finish_view |
| Sliding by hand | bench, motion | hands_state | hands_view, heap |
| The friend's screen | advice, homing | rebuild_state | rebuild_view |
| Drawing | outline, viewport | | stage, garden |
| The whole page | | background, second_press | app, workshop |

Some files are only for the prover, and the page never runs them. physics and bench_terms define the words that the claims use. The proofs are in line_proof, freeing_proof, search_proof, bench_proof and rebuild_proof.

A file's tests are beside it, and pins.tests, putting.tests and tries.tests each cover one feature. The tests share the gates in drawn.tests, the page helpers in visitor.tests, and the slow models in model.tests and by_hand.tests. slow/roughing.stet makes the rough gates, and slow/rates.stet prints their table. The styles are in site/style.css and site/styles.

Of Stet's parts, the page uses the look, icons, tabs, dialogs, tooltips, shortcuts, undo and sortable, whose dragging also carries pieces from the heap. It leaves out toasts, since a refusal or an offer belongs beside the board where it happened. Pieces in the gate don't use sortable's dragging, since they slide at once under a finger, and each finger has to be told apart.
