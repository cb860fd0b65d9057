import test_tabs { css, open_tab, wait }
import ./drawn { corridor, drawn, drawn_code, hook, knot, rattle }
import ./patterns { Pattern }
import ./search { examine }
import ./visitor {
  address_of, carry_in, carry_to, drag_along, drawn_at, drop_at, hint, open_link, open_workshop,
  saved_code, slide, verdict,
}

with test_tabs

// Each piece slides straight in from the right.
const passage = """
  ######
  #.caa.
  #bbbb.
  #bbbb.
  #bbbb.
  ######
  """

test "the copied link gives a friend the heap, and no sign of the order" {
  maker = open_workshop("cba", knot)
  maker.click("Hand it to a friend")
  maker.click("Copy link")
  address = maker.copied() else panic("nothing was copied")
  expect maker.is_visible("Copied.") and maker.value("Link") == address

  friend = open_tab("/?{address.cut('?').1 else ""}", browser: "friend")
  expect friend.texts(css(".heap button")) == ["A", "B", "C"]
  expect friend.count(css("#stage .plank:not(.is-out)")) == 0
  expect friend.count(css("#stage .flower")) == 4 and friend.count(css("#stage .opening")) == 3
  for gap in ["0.5 0.5", "3.5 0.5", "3.5 1.5", "3.5 3.5"] {
    expect friend.count(css("#stage .flower[transform^='translate({gap})']")) == 1
  }
}

test "whatever the order, the friend's pieces are listed and labeled by their woods" {
  tab = open_link(drawn(each("cba", "cab", "bca", "bac", "acb", "abc"), knot))
  expect tab.texts(css(".heap button")) == ["A", "B", "C"]
  for i, wood in ["ash", "birch", "cherry"] {
    expect tab.attribute(css("#stage .plank:nth-child({i + 1})"), "data-wood") == wood
  }

  drop_at(tab, "Cherry", -1.5, 2.0)
  carry_to(tab, "Birch", 2.0, 2.0)
  expect tab.texts(css("#stage .plank:not(.is-out)")) == ["C"]
    and tab.texts(css(".carried")) == ["B"]
}

test "the heap beside the link doesn't show the order to someone who's watching" {
  tab = open_workshop("cba", knot)
  tab.click("Hand it to a friend")
  expect tab.attribute(css(".handover .heap > :first-child"), "data-wood") == "ash"
}

test "a gate with a shortcut can't be handed over" {
  expect not open_workshop("ab", corridor).is_visible("Hand it to a friend")
}

test "the gate is only whole once every piece is home" {
  tab = open_link(drawn("acb", passage))
  drop_at(tab, "Birch", 2.0, 2.5)
  expect hint(tab) == "1 of 3 in. Drag a piece in the gate to slide it."
  drop_at(tab, "Cherry", 0.5, 0.5)
  drop_at(tab, "Ash", 3.0, 0.5)
  expect hint(tab) == "All 3 are in. Slide them home, until only the flowers show."
  expect verdict(tab)[0] == "Fit it back together"
  drag_along(tab, [(0, 0), (1, 0)])
  expect verdict(tab)[0] == "The gate is whole" and tab.count(css(".is-open")) == 1
  tab.click("Start over")
  expect tab.count(css(".heap button")) == 3 and tab.count(css(".is-open")) == 0
}

test "the gate only opens once the last piece has been seen to go home, and then it's left alone" {
  tab = open_link(drawn("acb", passage))
  drop_at(tab, "Birch", 2.0, 2.5)
  drop_at(tab, "Cherry", 1.5, 0.5)
  carry_to(tab, "Ash", 3.0, 0.5)
  tab.pointer_up()
  expect verdict(tab)[0] == "Fit it back together" and tab.count(css(".scene[inert]")) == 0
  wait(1s)
  expect verdict(tab)[0] == "The gate is whole" and tab.count(css(".scene[inert]")) == 1
}

test "a friend rebuilds the knot, with pieces stepping aside for each other" {
  tab = open_link(drawn("cba", knot))
  drop_at(tab, "Ash", -1.5, 2.0)
  slide(tab, "Ash", ["right", "right", "up", "right", "right"])
  drop_at(tab, "Birch", -0.5, 2.0)
  slide(tab, "Birch", ["right", "right"])
  drop_at(tab, "Cherry", -1.5, 2.0)
  slide(tab, "Cherry", ["right"])
  slide(tab, "Birch", ["down"])
  slide(tab, "Cherry", ["right", "up"])
  slide(tab, "Ash", ["left"])
  slide(tab, "Birch", ["left"])
  slide(tab, "Ash", ["down"])
  expect verdict(tab)[0] == "Fit it back together"
  slide(tab, "Cherry", ["right"])
  expect verdict(tab)[0] == "The gate is whole"
}

test "a piece that's dropped back on the heap stays there, even in line with an opening" {
  tab = open_link(drawn("cba", knot))
  drop_at(tab, "Cherry", 11.0, 2.0)
  expect tab.texts(css(".heap button")) == ["A", "B", "C"]
}

test "a friend rebuilds the widest pattern by keyboard, by undoing its solution" {
  set_time_limit(2m)
  gate = Pattern.old_rectory.gate()
  :forced(solution) = examine(gate, 20_000).verdict else panic("the pattern is sound")
  tab = open_tab(address_of(gate))
  for step, push in reverse solution.pushes {
    expect verdict(tab)[0] == "Fit it back together"
    for turn, piece in gate.pieces {
      place = solution.layouts[step][turn] else continue
      if solution.layouts[step + 1][turn] is none {
        carry_in(tab, piece.wood.label, place)
      } else if solution.layouts[step + 1][turn] != place
          and drawn_at(tab, piece.wood.name) != "{place.x} {place.y}" {
        slide(tab, piece.wood.label, [push.way.opposite().name])
      }
    }
  }

  expect verdict(tab)[0] == "The gate is whole"
}

test "trying a heap leaves the maker's own gate as it was" {
  tab = open_workshop("cba", knot)
  tab.click("Slide by hand")
  tab.click("Hand it to a friend")
  tab.click("Try it yourself")
  expect tab.count(css(".heap button")) == 3
  tab.click("Carve your own")
  expect tab.is_visible("Carving board") and saved_code(tab) == drawn_code("cba", knot)
}

test "Undo on a friend's screen doesn't reach the maker's gate" {
  tab = open_workshop("cab", knot)
  tab.click("Or put Birch before Ash")
  wait(1s)
  tab.click("Hand it to a friend")
  tab.click("Try it yourself")
  tab.press_in("Start over", "ctrl+z")
  expect saved_code(tab) == drawn_code("cba", knot)
  tab.click("Carve your own")
  tab.press_in("Carving board", "ctrl+z")
  expect saved_code(tab) == drawn_code("cab", knot)
}

test "a link that's been cut short says so" {
  token = link.token_for(drawn("cba", knot))
  tab = open_tab("/?heap={token[..token.size - each(1, 4, token.size)]}")
  expect tab.is_visible("This link has no gate in it")
}

test "a hint names the piece that goes in next, or one that went in too soon" {
  tab = open_link(drawn("cba", knot))
  tab.click("Hint")
  wait(1s)
  expect verdict(tab)[1].starts_with("Ash goes in next,")
  expect tab.attribute(css(".hinted"), "data-wood") == "ash"
  expect (tab.attribute(css(".hinted"), "d") else "").contains("Q3.90,2.90")
  drop_at(tab, "Cherry", -1.5, 2.0)
  expect tab.count(css(".hinted")) == 0
  tab.click("Hint")
  wait(1s)
  expect verdict(tab)[1]
    == "Cherry went in too soon. Slide it out again, since Ash has to go in before it."
}

test "the solution is played backward, and the friend's own try is kept" {
  tab = open_link(drawn("cba", knot))
  drop_at(tab, "Cherry", -1.5, 2.0)
  tab.click("Pick up Ash")
  tab.click("Show me how")
  expect tab.count(css("#stage .is-out")) == 3
  wait(1s)
  expect tab.texts(css("#stage .plank:not(.is-out)")) == ["A"]
  wait(20s)
  expect ["ash", "birch", "cherry"].all(wood => drawn_at(tab, wood) == "0 0")
  expect tab.count(css("#stage .is-out")) == 0 and hint(tab) == "Slide 11 of 11."
  tab.click("Back to my try")
  expect tab.texts(css(".heap button")) == ["A", "B"] and tab.count(css(".carried")) == 0
}

test "a link to an unsound gate gets a warning, and no hints" {
  tab = open_link(drawn("ab", each(corridor, corridor.replace("ba.", "ba#"))))
  expect verdict(tab)[2]
    == "The search couldn't show that this gate is sound, so it may not go together."
  expect not tab.is_visible("Hint")
}

test "an old link to a gate that won't slide apart opens, with the warning and no hints" {
  tab = open_link(drawn("ae", hook))
  expect tab.texts(css(".heap button")) == ["A", "E"]
  expect tab.texts(css(".warning"))
    == ["The search couldn't show that this gate is sound, so it may not go together."]
  expect not tab.is_visible("Hint") and not tab.is_visible("Show me how")
}

test "a gate that needed the deeper search reaches a friend with its hints, and no warning" {
  set_time_limit(2m)
  maker = open_workshop("bwcpo", rattle)
  expect verdict(maker)[0] == "Too loose to tell" and not maker.is_visible("Hand it to a friend")
  maker.click("Search deeper")
  wait(1s)
  expect verdict(maker)[1].starts_with("The search tried all 23,159 positions,")
  maker.click("Hand it to a friend")

  friend = open_tab("/?{maker.value("Link").cut('?').1 else ""}", browser: "friend")
  wait(1s)
  expect friend.count(css(".warning")) == 0 and friend.is_visible("Show me how")
  friend.click("Hint")
  wait(1s)
  expect verdict(friend)[1].starts_with("Oak goes in next,")
}

test "a hint doesn't lead a friend on once two pieces have gone in the wrong way round" {
  tab = open_link(drawn("cba", knot))
  drop_at(tab, "Birch", 2.5, 2.0)
  drop_at(tab, "Ash", -1.5, 2.0)
  expect tab.texts(css(".heap button")) == ["C"]
  tab.click("Hint")
  wait(1s)
  expect verdict(tab)[1]
    == "The pieces can't all get home from here. Slide Birch out again, with any piece that's in its way, and then bring Ash home."
}

test "a hint that's still being worked out is dropped when the friend starts over" {
  tab = open_link(drawn("cba", knot))
  drop_at(tab, "Cherry", -1.5, 2.0)
  tab.click("Hint")
  expect verdict(tab)[1] == "Thinking…"
  tab.click("Start over")
  wait(1s)
  expect verdict(tab)[1] == instructions and tab.count(css(".hinted")) == 0
}

test "on a tablet, where the heap is close to the gate, a piece can still be put back on it" {
  tab = open_link(drawn("cba", knot))
  tab.resize(1024, 768)
  (stage, heap) = (tab.bounding_box(css("#stage")), tab.bounding_box(css(".heap")))
  carry_to(tab, "Ash", 2.0, 0.0)
  tab.point_at(css(".heap"), 30.0, stage.y + stage.height / 2.0 - heap.y)
  tab.pointer_up()
  wait(1s)
  expect tab.texts(css(".heap button")) == ["A", "B", "C"]
}

// Each piece is as long as the gate, and faces the heap: beside it, and then below it on a phone.
const shelves = "######\n#aaaa.\n#aaaa.\n#bbbb.\n#bbbb.\n######"
const posts = "######\n#aabb#\n#aabb#\n#aabb#\n#aabb#\n#....#"

test "in any window, a piece that's over the heap isn't offered a way in, and is put back" {
  set_time_limit(2m)
  (width, height) =
    each((390, 800), (800, 1280), (880, 700), (1024, 768), (1280, 1000), (1920, 1080))
  is_beside = width > 860
  tab = open_link(drawn("ab", if is_beside { shelves } else { posts }))
  tab.resize(width, height)
  heap = tab.bounding_box(css(".heap"))
  carry_to(tab, "Ash", 1.0, 1.0)
  expect tab.count(css(".landing")) == 1
  for tenth in 1..10 {
    along = F64(tenth) / 10.0
    (x, y) = if is_beside { (5.0, heap.height * along) } else { (heap.width * along, 5.0) }
    tab.point_at(css(".heap"), x, y)
    expect tab.count(css(".landing")) == 0
  }

  tab.pointer_up()
  expect tab.texts(css(".heap button")) == ["A", "B"] and tab.count(css(".carried")) == 0
}

test "Shift+Tab comes back to a piece that's being carried" {
  tab = open_tab(address_of(Pattern.wicket.gate()))
  tab.press_in("Pick up Cherry", "enter")
  expect tab.attribute(css(".carried"), "transform") == "translate(-1 0)"
  for key in ["tab", "shift+tab"] { tab.press(key) }
  expect tab.is_focused("The gate")
  tab.press("left")
  expect tab.attribute(css(".carried"), "transform") == "translate(-2 0)"
  tab.press("escape")
  expect tab.count(css(".carried")) == 0 and tab.is_focused("Pick up Cherry")
}
