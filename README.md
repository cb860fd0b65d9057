# Cut a Puzzle Gate

Carve a flat garden gate into interlocking wooden pieces that only slide out in the order you intend. After each cut, the page tries every way of sliding them, and shows you any shortcut that it finds. A sound gate can be sent to a friend, as a heap of parts to fit back together.

It's written in Stet, whose pages are experimental. It has only been tried in Chromium.

    stet run --watch    # serves it at http://127.0.0.1:8080
    stet test           # runs the tests, some of them in Chromium
    stet prove          # proves the claims
    stet release        # writes the site to site/dist, to serve from any folder

## Using it

- **Carve.** Drag out of a piece to grow it, cut a new piece, or chisel a gap. Click the frame to open or close it. Drag the list into your secret order. A gate is 4 to 8 cells each way, with up to 8 pieces.
- **Watch** plays the shortcut or the solution. **Find a fix** looks for one cell to change that would force your order. **Slide by hand** lets you try the gate yourself.
- **Hand it to a friend** gives you a link, once the order is forced. They drag pieces from the heap to an opening, and slide them until only the flowers show. They can ask for a hint, or be shown how.
- **By keyboard,** arrows move, and Space puts a tool down and lifts it. Ctrl+Z undoes. Each board lists its keys when it has the focus.

Your gate is saved in the browser. A friend's half-built one isn't. A link holds the whole design, lightly disguised, so someone who decodes it can read the order.

## How a gate moves

- Pieces slide up, down, left or right, and never turn. A piece shoves whatever is in its way, so several can move together.
- A piece is out, and is lifted away, once none of it is within the frame's outer edge.
- A shortcut is any piece coming out while one before it in the order is still in. Two that come out on the same step count as one too.
- The search stops at 20,000 positions, or 300,000 if you ask it to go deeper. It then says that it can't tell.
- "Find a fix" gives each one-cell change a search of 4,000 positions, so it passes over a fix that leaves the gate looser than that.
- A rebuilt gate is whole when its pieces cover just the cells that the maker's did, in any arrangement.

## The rules that it keeps

site/src/physics.stet says what these words mean in the claims.

| Rule | How it's kept |
|-|-|
| Every piece is connected | **Proved** of every piece that the page can hold, whether it was carved, saved or read from a link. So is that cells are only refused as a piece if they really fall apart (shape.stet). |
| Slides move by whole cells, and pass through nothing | **Proved** of every push, in the search, a replay or someone's hands. Each step is one cell, and leaves no piece overlapping another or the frame. A push is only refused if no group could make it (sliding.stet, replay.stet, bench.stet). |
| A shortcut comes with moves that can be replayed | **Checked on every search,** which makes the moves again from the assembled gate before it reports them. It's proved that nothing is reported without that, and that the last move frees a piece out of turn (search.stet). |
| The order is only called forced if the search finished | **Proved.** A forced verdict was reached within the limit, and no run of slides, by single pieces or by any groups, frees a piece out of turn. Its solution is replayed, as a shortcut is, and empties the frame (search.stet, search_proof.stet). |

It's also proved that no slides free more pieces from a gate that's called stuck, and that no suggested fix has a shortcut. The proofs say nothing of a call that panics or never ends.

**Only tested:**
- That the search reaches a verdict, and doesn't just give up. It's compared with a plain model that shares none of its code.
- That a replay has as few slides as there can be, and the counts and names in the page's sentences.
- That a cut changes just its own cells, that a fix changes one cell and lets every piece out, and that a saved gate or a link reads back.
- That pieces from the heap come in through the openings, that a sound gate can be rebuilt by hand, and when it counts as whole.
- All that's drawn, that the verdict on the screen is for the gate on the screen, and every gesture, hint and undo.

## The code

All of it is in site/src, and a file's tests are beside it.

| Part | Files |
|-|-|
| Gates | grid, shape, gate, carving, stroke, notation, link, patterns |
| Sliding | physics, sliding, replay, bench, search, search_proof, mending |
| Words and geometry | wording, advice, outline, viewport |
| State | design, inspection, hands |
| Views | app, workshop, rebuild, and their parts: stage, garden, carver, verdict_card, order_list, mends, player, hands_on, heap, gallery, handover |

Of Stet's parts, it uses the look, icons, tabs, dialogs, tooltips, shortcuts, undo and sortable, whose dragging also lifts pieces from the heap. It leaves out toasts, since a refusal belongs beside the board where it happened. Pieces in the gate don't use sortable's dragging, since they slide at once under a finger, and each finger has to be told apart.
