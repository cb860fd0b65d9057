# Reviews

## 2027-01-09, at b546305

Three bugs, all in the help that a friend gets. I found no wrong verdict and no panic.

### What I tried

- In the built site in Chromium, 612 gates against a model of my own that moves every group of pieces. The verdicts agreed, and so did the positions of each forced gate. Only one of them was hooked.
- About 6,000 random clicks, drags and keys on both screens. No saved try had an overlap.
- Broken links, reloads, Back, two tabs on one link, Undo after "Try it yourself", and a phone's screen both ways up. I didn't try touch or another browser.
- "Finish it for me" on six large, loose gates, and "Find a fix" on three. The slowest took 28 and 5 seconds.
- The code behind "Hint" and "Put it there", called directly for 58,515 presses on about 3,200 generated sound gates. It refused 93, and took a piece into or out of a hook in 40.

### Bugs

`#` is frame, `.` is empty, and a letter is a wood.

**1. "Put it there" drops a piece in from above, into a pocket that it can't slide into.**

    The gate     Where Birch appears
    ##...#.#     ##...#.#
    #..cc...     #.......
    #aacccc#     #......#
    #aaaac..     #.......
    .abccc..     ........
    .abbbc.#     ...cc..#
    #aa..cc.     #aacccc.
    #......#     #aaaac.#
                  abccc
                  abbbc
                  aa  cc

- Input: this gate is forced in the order Birch, Ash, Cherry. Open its link, and press "Hint" and "Put it there", three times over.
  `?heap=eHgwMDB4MHgteDAwY2MwMDAteGFhY2NjY3gteGFhYWFjMDAtMGFiY2NjMDAtMGFiYmJjMHgteGFhMDBjYzAteDAwMDAwMHgtYmFj`
- Right: Birch slides in. README.md says that the piece "never drops in from above", and SPEC.md that nothing passes through anything. There's such a way: the gate's own solution, played backward.
- Seen: Ash and Cherry slide four cells down together, Birch appears walled in between them, and all three slide up. The page says "The gate is whole". The friend has been shown a move that the maker's screen counts as hooked.

**2. A hint says that a piece "can't get home" while it's home.**

- Input: open Wicket's link, and drop Cherry at the left opening, level with its home, so that just its tip is in the frame (four cells left of home). Press "Hint", which says that Birch goes in next, then "Put it there", and then "Hint".
- Right: a true sentence. Birch does have to come out, but it's Cherry that can't get home.
- Seen: "Birch can't get home from there. Slide it out again, with any piece that's in its way." Birch lies exactly in its outline, where the page has just put it, and Cherry is never named. I saw the same in all five sound patterns.

**3. A hint says that a piece has to come out when it doesn't, if two pieces have one shape.**

    ######
    #aabb.
    #aabb.
    #aabb.
    #aabb.
    ######

- Input: this gate is forced in the order Birch, Ash. Open its link, slide Birch all the way in, and press "Hint".
  `?heap=eHh4eHh4LXhhYWJiMC14YWFiYjAteGFhYmIwLXhhYWJiMC14eHh4eHgtYmE`
- Right: Birch can stay. README.md says that a gate is whole "in any arrangement", and that a hint tells a friend "if a piece has to come out again".
- Seen: "Birch went in too soon. Slide it out again, since Ash has to go in before it." Ignore that and slide Ash in, and the page says "The gate is whole".

### For the owner to decide

README.md gives each of these as a rule or a limit, and I saw each.

1. **Should "Put it there" warn before it makes a dead end?** In bug 2, the gate could be finished before the press, and afterwards a piece has to come out. By my model that's so at 16 of Wicket's 96 positions.
2. **May it refuse when the outline is clear?** The ticket has no such refusal. On Kissing Gate, with Cherry and Plum home and Oak four cells up, it says "Walnut can't slide there as the others lie. Move them first." It doesn't say which, and the next hint is the same as the last.
3. **Should a friend be able to drop a piece into a hook by hand?** The move in bug 1 works by keyboard too, and skips the slides that the maker designed.
4. **Should a shortcut count if its piece is still hooked?** With Ash as a peg in a closed ring of Elm, the page says "Ash can come out before Elm, in 1 slide." An earlier ticket asked for this.
5. **Should lost work be recoverable?** "Start over" empties a try at one press, with no Undo. One move in an old tab replaces a gate that was finished in another. "New gate" and a reload lose the maker's old gate. Earlier tickets asked for or accepted these.
