import ./drawn {
  cells_at, dogleg, drawn, finished, finishing_cells, knot, pinched, rattle, ring, rough,
}

fn asking(gate: Gate, pins: [(Int, Int)] = [], may_reorder: Bool = false) -> Request {
  Request { sketch: Sketch(gate, cells_at(pins)), may_reorder }
}

test "an offer lists the cells that it changes, the frame's among them, and counts its slides" {
  offer = Offer.of(asking(drawn("lwcb", rough)), drawn("lwcb", finished)) else panic("it's sound")
  expect offer.changed == cells_at(finishing_cells) and offer.slides == 6
  expect not offer.is_reordered()
}

test "a gate isn't offered if it changes a pinned cell" {
  pin = finishing_cells[each(0..5)]
  expect Offer.of(asking(drawn("lwcb", rough), [pin]), drawn("lwcb", finished)) is none
  expect Offer.of(asking(drawn("lwcb", rough), [(0, 0)]), drawn("lwcb", finished)) is not none
}

test "another order is only offered if the maker has freed it" {
  (mine, sound) = (drawn("abc", knot), drawn("cba", knot))
  expect Offer.of(asking(mine), sound) is none
  offer = Offer.of(asking(mine, may_reorder: true), sound) else panic("it's sound")
  expect offer.changed.is_empty() and offer.is_reordered()
}

test "a gate isn't offered if it has a shortcut, is stuck or hooked, or needs the deeper search" {
  (order, picture) = each(("lwcb", rough), ("ae", pinched), ("ae", ring), ("bwcpo", rattle))
  expect Offer.of(asking(drawn(order, picture)), drawn(order, picture)) is none
}

test "an offer has the maker's size and woods" {
  mine = each(
    drawn("ae", "######\n#eee..\n#ee...\n#eeee.\n#eeae.\n#....#\n######"),
    drawn("be", dogleg.replace("a", "b")),
    drawn("e", dogleg.replace("a", ".")),
    drawn("aeb", dogleg.replace("#eee..", "#eeeb.")),
  )
  expect Offer.of(asking(mine, may_reorder: true), drawn("ae", dogleg)) is none
}

test "each piece keeps at least half of its cells" {
  (bottom, is_offered) = each(("#eaae.", true), ("#aaae.", false), ("#eaee.", false))
  mine = drawn("ae", dogleg.replace("#eeae.", bottom))
  expect (Offer.of(asking(mine), drawn("ae", dogleg)) is not none) == is_offered
}

test "twelve cells may change, and thirteen may not" {
  opened = "#....#\n.eee..\n.ee...\n.eeee.\n.eeae.\n#....#"
  sound = drawn("ae", dogleg)
  expect Offer.of(asking(drawn("ae", opened)), sound)?.changed.size == 12
  expect Offer.of(asking(drawn("ae", opened.replace("eae.", "eae#"))), sound) is none
}
