import test_tabs { css, open_tab, wait }
import ./drawn { barred, corridor, knot }
import ./visitor { drawn_at, hint, open_workshop, places_seen }

with test_tabs

test "a shortcut is played out, and its slides are listed" {
  tab = open_workshop("ab", corridor)
  tab.click("Show me")
  expect tab.texts(css(".slides .move")) == ["Ash down 1", "Birch right 3"]
  expect tab.texts(css(".slides .badge")) == ["Birch out"]
  expect tab.attribute(css("#slide-1 .swatch"), "style") == "rotate: 90deg;"
  expect (drawn_at(tab, "ash"), drawn_at(tab, "birch")) == ("0 0", "0 0")
  wait(5s)
  expect (drawn_at(tab, "ash"), drawn_at(tab, "birch")) == ("0 1", "3 0")
  expect tab.texts(css(".is-culprit")) == ["2"]
  expect hint(tab) == "Birch is out, and it wasn't its turn."
  tab.click("Again")
  expect drawn_at(tab, "birch") == "0 0" and hint(tab) == "Every piece is in its place."
}

test "a replay can be paused, and stepped through both ways" {
  tab = open_workshop("ab", corridor)
  tab.click("Show me")
  tab.click("Pause")
  wait(5s)
  expect drawn_at(tab, "ash") == "0 0" and tab.is_disabled("Previous slide")
  tab.click("Next slide")
  wait(5s)
  expect hint(tab) == "Slide 1 of 2: Ash down 1." and drawn_at(tab, "birch") == "0 0"
  tab.click("Next slide")
  wait(5s)
  tab.click("Previous slide")
  wait(5s)
  expect (drawn_at(tab, "ash"), drawn_at(tab, "birch")) == ("0 1", "0 0")
}

test "a slide is drawn a cell at a time, forward and back" {
  tab = open_workshop("ab", corridor)
  tab.click("Show me")
  expect places_seen(tab, "birch", 2s) == ["0 0", "1 0", "2 0", "3 0"]
  tab.click("Previous slide")
  expect places_seen(tab, "birch", 1s) == ["2 0", "1 0", "0 0"]
}

test "two quick presses step two slides" {
  tab = open_workshop("cba", knot)
  tab.click("Show me")
  for button in ["Pause", "Next slide", "Next slide"] { tab.click(button) }
  wait(5s)
  expect hint(tab) == "Slide 2 of 11: Ash up 1."
}

test "picking a slide plays just that one" {
  tab = open_workshop("cba", knot)
  tab.click("Watch")
  tab.click(css("#slide-2 button"))
  wait(5s)
  expect hint(tab) == "Slide 3 of 11: Birch right 1."
  expect ["cherry", "ash", "birch"].map(wood => drawn_at(tab, wood)) == ["-1 0", "0 -1", "1 0"]
}

test "a slide says what it pushes" {
  tab = open_workshop("ab", "######\n#aaa..\n#aba..\n#bbb..\n#bbb..\n######")
  tab.click("Show me")
  expect tab.texts(css(".slides .move")) == ["Ash right 5, pushing Birch"]
  expect tab.texts(css(".slides .badge")) == ["Ash and Birch out"]
}

test "changing the gate ends the replay" {
  tab = open_workshop("cab", knot)
  tab.click("Show me")
  wait(2s)
  tab.click("Or put Birch before Ash")
  wait(5s)
  expect tab.is_visible("Carving board") and drawn_at(tab, "cherry") == "0 0"
}

test "there's nothing to watch if nothing can get out" {
  tab = open_workshop("ab", corridor.replace("ba.", "ba#"))
  expect tab.is_disabled("Watch") and not tab.is_visible("Show me")
}

test "a sound gate is played until it's empty, and no piece is blamed" {
  tab = open_workshop("cba", knot)
  tab.click("Show me")
  expect tab.texts(css(".slides .badge")) == ["Cherry out", "Birch out", "Ash out"]
  wait(20s)
  expect tab.count(css("#stage .is-out")) == 3 and tab.count(css(".is-culprit")) == 0
}

test "the piece that escapes is in view" {
  tab = open_tab("/")
  wait(1s)
  tab.click("Show me")
  wait(15s)
  expect tab.bounding_box(css(".is-culprit")).y > tab.bounding_box(css("#stage")).y
}

test "a gate that won't slide apart is played until the hooked piece comes clear" {
  tab = open_workshop("bae", barred)
  tab.click("Show me")
  expect tab.texts(css(".slides .badge")) == ["Birch out", "Ash out"]
  wait(10s)
  expect tab.texts(css("#stage .is-out")) == ["1", "2"]
  expect tab.texts(css("#stage .plank:not(.is-out)")) == ["3"]
}

test "the hooked piece stays in sight once it's clear, and is said to be hooked" {
  tab = open_workshop("bae", barred)
  tab.click("Show me")
  expect tab.count(css(".is-culprit")) == 0
  wait(10s)
  expect tab.texts(css(".is-culprit")) == ["2"]
    and hint(tab) == "Ash is out, but it's still hooked."
  tab.click("Previous slide")
  wait(5s)
  expect tab.count(css(".is-culprit")) == 0
}
