# Reviews

## 2027-01-09, at b546305

Three bugs, all in the help that a friend gets. I found no wrong verdict and no panic.

### What I tried

- In the built site in Chromium, 612 gates against a model of my own that moves every group of pieces. The verdicts agreed, and so did the positions of each forced gate. Only one of them was hooked.
- About 6,000 random clicks, drags and keys on both screens. No saved try had an overlap.
- Broken links, reloads, Back, two tabs on one link, Undo after "Try it yourself", and a phone's screen both ways up. I didn't try touch or another browser.
- "Finish it for me" on six large, loose gates, and "Find a fix" on three. The slowest took 28 and 5 seconds.
- The code behind "Hint" and "Put it there", called directly for 58,515 presses on about 3,200 generated sound gates. It refused 93, and took a piece into or out of a hook in 40.

### Bugs

`#` is frame, `.` is empty, and a letter is a wood.

**1. "Put it there" drops a piece in from above, into a pocket that it can't slide into.**

    The gate     Where Birch appears
    ##...#.#     ##...#.#
    #..cc...     #.......
    #aacccc#     #......#
    #aaaac..     #.......
    .abccc..     ........
    .abbbc.#     ...cc..#
    #aa..cc.     #aacccc.
    #......#     #aaaac.#
                  abccc
                  abbbc
                  aa  cc

- Input: this gate is forced in the order Birch, Ash, Cherry. Open its link, and press "Hint" and "Put it there", three times over.
  `?heap=eHgwMDB4MHgteDAwY2MwMDAteGFhY2NjY3gteGFhYWFjMDAtMGFiY2NjMDAtMGFiYmJjMHgteGFhMDBjYzAteDAwMDAwMHgtYmFj`
- Right: Birch slides in. README.md says that the piece "never drops in from above", and SPEC.md that nothing passes through anything. There's such a way: the gate's own solution, played backward.
- Seen: Ash and Cherry slide four cells down together, Birch appears walled in between them, and all three slide up. The page says "The gate is whole". The friend has been shown a move that the maker's screen counts as hooked.

**2. A hint says that a piece "can't get home" while it's home.**

- Input: open Wicket's link, and drop Cherry at the left opening, level with its home, so that just its tip is in the frame (four cells left of home). Press "Hint", which says that Birch goes in next, then "Put it there", and then "Hint".
- Right: a true sentence. Birch does have to come out, but it's Cherry that can't get home.
- Seen: "Birch can't get home from there. Slide it out again, with any piece that's in its way." Birch lies exactly in its outline, where the page has just put it, and Cherry is never named. I saw the same in all five sound patterns.

**3. A hint says that a piece has to come out when it doesn't, if two pieces have one shape.**

    ######
    #aabb.
    #aabb.
    #aabb.
    #aabb.
    ######

- Input: this gate is forced in the order Birch, Ash. Open its link, slide Birch all the way in, and press "Hint".
  `?heap=eHh4eHh4LXhhYWJiMC14YWFiYjAteGFhYmIwLXhhYWJiMC14eHh4eHgtYmE`
- Right: Birch can stay. README.md says that a gate is whole "in any arrangement", and that a hint tells a friend "if a piece has to come out again".
- Seen: "Birch went in too soon. Slide it out again, since Ash has to go in before it." Ignore that and slide Ash in, and the page says "The gate is whole".

### For the owner to decide

README.md gives each of these as a rule or a limit, and I saw each.

1. **Should "Put it there" warn before it makes a dead end?** In bug 2, the gate could be finished before the press, and afterwards a piece has to come out. By my model that's so at 16 of Wicket's 96 positions.
2. **May it refuse when the outline is clear?** The ticket has no such refusal. On Kissing Gate, with Cherry and Plum home and Oak four cells up, it says "Walnut can't slide there as the others lie. Move them first." It doesn't say which, and the next hint is the same as the last.
3. **Should a friend be able to drop a piece into a hook by hand?** The move in bug 1 works by keyboard too, and skips the slides that the maker designed.
4. **Should a shortcut count if its piece is still hooked?** With Ash as a peg in a closed ring of Elm, the page says "Ash can come out before Elm, in 1 slide." An earlier ticket asked for this.
5. **Should lost work be recoverable?** "Start over" empties a try at one press, with no Undo. One move in an old tab replaces a gate that was finished in another. "New gate" and a reload lose the maker's old gate. Earlier tickets asked for or accepted these.

## 2027-01-09, a second look, at 25fd130

Three more bugs, all on the maker's screen. Each makes a change to the gate that wasn't asked for, and saves it. Undo takes each back, until the page is left. I found no wrong verdict, no bad offer and no panic. The code hasn't changed since the review above, so the numbers go on from its own.

### What I tried

All of it was in the built site in Chromium. Touch was emulated, and I tried no real phone or other browser.

- 819 gates against a model of my own. Of those, 390 were hooked, and 309 were forced but had a way out that leaves a piece hooked. The verdicts, the pieces named as hooked or trapped, and the counts of slides and positions all agreed.
- "Find a fix" and "Finish it for me" on 76 gates that were at or near a hook. My model agreed with all 50 offers, and none changed more than one cell where there was a fix.
- "Finish it for me" on 115 rough gates from 4 by 4 to 8 by 8, many of them heavily pinned. The slowest took 20 seconds.
- A friend's hints and "Put it there" on a sound gate of 130,169 positions. Each hint took about 3 seconds.
- Carving, reordering and rebuilding by touch, and about 4,300 random events with up to three fingers down.
- Pressing buttons twice at six window sizes, strokes that leave the gate, Undo and Back in the middle of a drag, and two tabs on the maker's gate.

### Bugs

**4. On a phone, tapping "Taller" twice removes a piece.**

- Input: on a touch screen of 390 by 844, choose Wicket from "New gate", and scroll to the bottom. Tap the + beside Height, and half a second or a second later, tap the same spot again.
- Right: the gate is 6 high, with all three pieces. Tapping twice is how a maker adds two rows.
- Seen: the gate is 5 high, and Cherry is gone, with no message. After the first tap the + has moved off the screen, and Cherry's × is where it was. Cottage and Kissing Gate lose Oak in the same way, and all three do it on a tablet of 820 by 1100. A second tap within 0.3 seconds just does nothing.

**5. A stroke that has left the gate cuts cells that it never crossed.**

    Before      By keyboard   By mouse
    ##...###    ##...###      ##...###
    #wwoo..#    #wwoo..#      #.woo..#
    #wwoooc#    #wwoooc#      #.woooc#
    #w.occc#    #w.occc#      #..occc#
    #w.bbbc#    #w.bbbc#      #..bbbc#
    #ppbbcc#    #wpbbcc#      #.pbbcc#
    #pppccc#    #wppccc#      #.ppccc#
    ###.####    ###.####      ###.####

- Input: on a first visit, which shows Leaky Latch, Tab to the board. Press Space, Left, Down five times, and Space. Or, with the Chisel, press on row 1, column 1, drag left into the hedge, two cells past the frame, and then down beside the gate to the level of row 6.
- Right: the keys change nothing, and the mouse chisels one cell. README.md says "A stroke changes no cell or pin that it hasn't crossed". The same drag with the Pin tool pins only the two cells that it crosses.
- Seen: by keyboard, the board says "On the frame." at every step, yet Walnut takes two cells from Plum, and the verdict becomes "It's stuck". By mouse, all six cells of column 1 are chiseled. A stroke that begins on the frame does likewise, and opens the side that it passes. An owner might want some slack for a mouse, but the keys can't stray.

**6. A double click on a pattern in "New gate" cuts that pattern.**

- Input: in a window of 1440 by 900, press "New gate", and double-click the middle of Old Rectory.
- Right: Old Rectory as it's pictured, and "The order is forced". The dialog says that Undo then brings the old gate back.
- Seen: the frame is open to the right of row 5, and the verdict is "There's a shortcut". One Undo only takes back that cut. The cut depends on the window: at 1366 by 650, Orchard gains a one-cell Elm and is stuck, and at 1280 by 800, "Empty frame" comes with an Oak in it. It happened in 5 of 30 tries of the five sound patterns at six sizes, counting double taps.

### For the owner to decide

6. **Should a phone show an answer where the maker is looking?** At 390 by 664, "Find a fix" scrolls up to the board, and "No fix of just one cell was found" comes 200 pixels below the screen, so the button seems to do nothing. On Leaky Latch, "Narrower" is refused with its reason above the top of the screen.
7. **Should another tab's change cost the maker their old gate?** "New gate" says that Undo brings it back "until you leave the page". Choose a pattern, and then pin one cell in a second tab. Undo is now off in the first, and the old gate is gone. The tests show that this is meant, but neither the dialog nor README.md says so.
