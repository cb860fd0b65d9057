import test_tabs { css, wait }
import ./drawn { barred, corridor, dogleg, drawn_code, hook, knot, ring }
import ./visitor { open_workshop, saved_code, verdict }

with test_tabs

test "a sound gate is called forced, with its figures" {
  expect verdict(open_workshop("cba", knot)) == [
    "The order is forced",
    "The search tried all 96 positions, and no piece can leave out of turn. It comes apart in 11 slides.",
  ]
}

test "a shortcut names both pieces, and its order can be adopted" {
  tab = open_workshop("cab", knot)
  expect verdict(tab) == ["There's a shortcut", "Birch can come out before Ash, in 8 slides."]
  tab.click("Or put Birch before Ash")
  expect saved_code(tab) == drawn_code("cba", knot)
}

test "a verdict goes as soon as its gate has changed" {
  tab = open_workshop("cba", knot)
  tab.click("Wider")
  expect verdict(tab) == ["Trying every slide…"]
}

test "pieces that leave together are said to" {
  tab = open_workshop("ab", "######\n#aaa..\n#aba..\n#bbb..\n#bbb..\n######")
  expect verdict(tab)[1] == "Birch can come out together with Ash, in 1 slide."
  expect not tab.is_visible("Or put Birch before Ash")
}

test "a gate that won't come apart says how far it gets" {
  closed = open_workshop("ab", corridor.replace("ba.", "ba#"))
  expect verdict(closed)[0] == "It's stuck"
  expect verdict(closed)[1].starts_with("No piece can get out.")
  tab = open_workshop("ab", corridor.replace("ba.\n#....#", "ba.\n#..b.#"))
  expect verdict(tab)[1].starts_with("Nothing can follow Ash out, so Birch is trapped.")
}

test "a gate that sticks halfway names the last piece out, and the first that's trapped" {
  tab = open_workshop("abce", "######\n#ccba.\n#ccee#\n#ccee#\n#ccee#\n######")
  expect verdict(tab)[1].starts_with("Nothing can follow Birch out, so Cherry is trapped.")
}

test "a gate whose piece is still hooked when it comes clear can't be handed over" {
  (order, picture) = each(("ae", ring), ("ae", hook), ("bae", barred))
  tab = open_workshop(order, picture)
  expect verdict(tab)[0] == "It won't slide apart"
  expect verdict(tab)[1]
    .starts_with("Ash can get clear of the frame, but it's still hooked, and can't slide free.")
  expect tab.texts(css(".verdict button")) == ["Show me", "Find a fix", "Finish it for me"]
}

test "a hooked piece that comes clear out of turn is still a shortcut" {
  expect verdict(open_workshop("ea", ring))
    == ["There's a shortcut", "Ash can come out before Elm, in 1 slide."]
}

test "a piece may change direction to slide free, and that adds no slides or positions" {
  expect verdict(open_workshop("ae", dogleg)) == [
    "The order is forced",
    "The search tried all 9 positions, and no piece can leave out of turn. It comes apart in 2 slides.",
  ]
}

test "one piece isn't an order" {
  expect verdict(open_workshop("a", corridor.replace("b", ".")))[0] == "Cut some pieces"
}

test "a search that reaches its limit decides nothing, and can go deeper" {
  set_time_limit(2m)

  // Four loose cells in a closed frame have 16 × 15 × 14 × 13 = 43,680 positions.
  tab = open_workshop("abce", "######\n#abce#\n#....#\n#....#\n#....#\n######")
  expect verdict(tab) == [
    "Too loose to tell",
    "The search stopped at its limit of 20,000 positions. It met no shortcut, but there may be one.",
  ]
  tab.click("Search deeper")
  expect verdict(tab) == ["Trying every slide…"]
  wait(1s)
  expect verdict(tab)[0] == "It's stuck"
}

test "the deeper search is only for the gate that it was asked for" {
  set_time_limit(2m)
  tab = open_workshop("abce", "######\n#abce#\n#....#\n#....#\n#....#\n######")
  tab.click("Search deeper")
  tab.click("Wider")
  wait(1s)
  expect verdict(tab)[1].starts_with("The search stopped at its limit of 20,000 positions.")
  expect tab.is_visible("Search deeper")
}

test "the deeper search has a limit too, and decides nothing if it gets there" {
  set_time_limit(2m)

  // Five loose cells have 16 × 15 × 14 × 13 × 12 = 524,160 positions.
  tab = open_workshop("abcel", "######\n#abce#\n#l...#\n#....#\n#....#\n######")
  tab.click("Search deeper")
  wait(1s)
  expect verdict(tab) == [
    "Too loose to tell",
    "The search stopped at its limit of 300,000 positions. It met no shortcut, but there may be one.",
  ]
  expect tab.texts(css(".verdict button")) == ["Finish it for me"]
}

test "Undo brings back the deeper search's verdict, with no second press" {
  set_time_limit(2m)
  tab = open_workshop("abce", "######\n#abce#\n#....#\n#....#\n#....#\n######")
  for (button, headline) in [("Search deeper", "It's stuck"), ("Wider", "Too loose to tell")] {
    tab.click(button)
    wait(1s)
    expect verdict(tab)[0] == headline
  }

  expect verdict(tab)[1].contains(" 20,000 positions.")
  tab.click("Undo")
  wait(1s)
  expect verdict(tab)[0] == "It's stuck"
}
