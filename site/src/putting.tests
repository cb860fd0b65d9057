// "Put it there", on a friend's screen.
import json
import test_tabs { BrowserTab, css, wait }
import ./drawn { closed_pocket, drawn }
import ./model { is_in_the_clear }
import ./notation
import ./patterns { Pattern, code_of }
import ./visitor {
  address_of, drawn_at, hint, key_of, open_link, place_of, places_seen, saved_code, slide, verdict,
}

with test_tabs

// Where each piece in the gate is drawn. The rest have to be on the heap.
fn lying(tab: BrowserTab) -> List<Text> {
  woods = List.filled_by(tab.count(css("#stage .plank")), i => {
    tab.attribute(css("#stage .plank:nth-child({i + 1})"), "data-wood") else panic("it has a wood")
  })

  inside = woods.filter(wood => tab.count(css("#plank-{wood}.is-out")) == 0)
  expect tab.count(css(".heap button")) == woods.size - inside.size
  inside.map(wood => "{wood} {drawn_at(tab, wood)}")
}

fn ask(tab: BrowserTab) -> Text {
  tab.click("Hint")
  wait(1s)
  verdict(tab)[1]
}

fn put(tab: BrowserTab) {
  tab.click("Put it there")
  wait(3s)
}

fn has_hint(tab: BrowserTab) -> Bool {
  is_offered = tab.is_visible("Put it there")
  expect verdict(tab)[1].contains("the outline") == is_offered
  expect (tab.count(css(".hinted")) == 1) == is_offered
  is_offered
}

test "the hinted piece is put in from the heap, and is still there after a reload" {
  tab = open_link(Pattern.wicket.gate())
  expect not has_hint(tab)
  expect ask(tab).starts_with("Cherry goes in next") and has_hint(tab)
  put(tab)
  expect lying(tab) == ["cherry 0 0"] and hint(tab).starts_with("1 of 3 in.")
  expect not has_hint(tab) and tab.is_focused("Hint")
  tab.reload()
  wait(1s)
  expect lying(tab) == ["cherry 0 0"]
}

test "one piece is put in at each press, until the gate is whole" {
  tab = open_link(Pattern.orchard.gate(), [("cherry", 0, 0), ("birch", 0, 0)])
  var home: List<Text> = ["birch 0 0", "cherry 0 0"]
  for wood in ["walnut", "oak", "plum"] {
    expect ask(tab).lower_ascii().starts_with("{wood} goes in next")
    put(tab)
    home.push("{wood} 0 0")
    expect lying(tab) == home.sorted()
  }

  expect verdict(tab)[0] == "The gate is whole"
}

test "a piece that's astray in the gate is put home, and another is left astray" {
  tab = open_link(Pattern.wicket.gate(), [("birch", 0, 0), ("cherry", 0, -1), ("walnut", -1, 0)])
  expect ask(tab).starts_with("Cherry belongs in the outline.")
  put(tab)
  expect lying(tab) == ["birch 0 0", "cherry 0 0", "walnut -1 0"]
  expect not has_hint(tab) and tab.is_focused("Hint")
  expect ask(tab).starts_with("Walnut belongs in the outline.")
  put(tab)
  expect verdict(tab)[0] == "The gate is whole"
}

test "nothing moves if a piece has been slid into the outline since the hint" {
  tab = open_link(Pattern.wicket.gate(), [("cherry", 0, 0)])
  expect ask(tab).starts_with("Birch goes in next")
  slide(tab, "Cherry", ["down"])
  put(tab)
  expect hint(tab) == "Cherry is lying in the outline. Slide it aside first."
  expect lying(tab) == ["cherry 0 1"] and has_hint(tab)

  // The refused press is over, so making room doesn't set it off.
  slide(tab, "Cherry", ["up"])
  expect lying(tab) == ["cherry 0 0"]
  put(tab)
  expect lying(tab) == ["birch 0 0", "cherry 0 0"] and hint(tab).starts_with("2 of 3 in.")
}

test "of two pieces in the outline, the first by the alphabet is named" {
  tab = open_link(Pattern.kissing_gate.gate(), [
    ("oak", 0, 0), ("plum", 0, 0), ("cherry", 1, 0), ("walnut", 1, 0),
  ])
  expect ask(tab).starts_with("Birch goes in next")
  put(tab)
  expect hint(tab) == "Cherry is lying in the outline. Slide it aside first."
}

test "a hint that says to slide a piece out has no button" {
  tab = open_link(Pattern.wicket.gate(), [("birch", 0, 0)])
  expect ask(tab).starts_with("Birch went in too soon.") and not tab.is_visible("Put it there")
}

test "a piece that's in the air goes back on the heap, unless it's the hinted one" {
  tab = open_link(Pattern.wicket.gate())
  _ = ask(tab)
  tab.press_in("Pick up {each("Walnut", "Cherry")}", "enter")
  expect tab.count(css(".carried")) == 1
  put(tab)
  expect lying(tab) == ["cherry 0 0"] and tab.count(css(".carried")) == 0
}

test "it goes back on the heap at a refusal too" {
  tab = open_link(Pattern.wicket.gate(), [("cherry", 0, 1)])
  _ = ask(tab)
  tab.press_in("Pick up Walnut", "enter")
  put(tab)
  expect hint(tab).starts_with("Cherry is lying") and tab.count(css(".carried")) == 0
}

test "the hint goes if the piece has been slid home already" {
  tab = open_link(Pattern.wicket.gate(), [("birch", 0, 0), ("cherry", 0, -1), ("walnut", -1, 0)])
  _ = ask(tab)
  slide(tab, "Cherry", ["down"])
  expect has_hint(tab)
  put(tab)
  expect lying(tab) == ["birch 0 0", "cherry 0 0", "walnut -1 0"]
  expect not has_hint(tab) and tab.is_focused("Hint")
}

test "a piece isn't put where no slides could bring it" {
  tab = open_link(Pattern.kissing_gate.gate(), [("cherry", 0, 0), ("plum", 0, 0), ("oak", 0, -4)])
  expect ask(tab).starts_with("Walnut goes in next")
  put(tab)
  expect hint(tab) == "Walnut can't slide there as the others lie. Move them first."
  expect lying(tab) == ["cherry 0 0", "oak 0 -4", "plum 0 0"] and has_hint(tab)
}

test "the piece is drawn at every cell of its way in" {
  tab = open_link(Pattern.wicket.gate())
  _ = ask(tab)
  tab.click("Put it there")
  seen = places_seen(tab, "cherry", 2s)
  expect seen[seen.size - 6..] == ["-5 0", "-4 0", "-3 0", "-2 0", "-1 0", "0 0"]
}

// The style sheet takes 410 ms to fade a piece out.
test "a piece that slides out has faded before it's lined up at another opening" {
  tab = open_link(Pattern.cottage.gate(), [("plum", -3, 2), ("elm", 0, 0), ("oak", 0, 0)])
  _ = ask(tab)
  tab.click("Put it there")
  for _ in 0..50 {
    if tab.count(css("#plank-plum.is-out")) == 0 { wait(20ms) }
  }

  expect places_seen(tab, "plum", 400ms) == ["-4 2"]
  wait(3s)
  expect lying(tab) == ["elm 0 0", "larch 0 0", "oak 0 0", "plum -3 2"]
}

// The route is still being looked for when this returns.
fn start_putting(placed: [(Str, Int, Int)]) -> BrowserTab {
  tab = open_link(Pattern.wicket.gate(), placed)
  _ = ask(tab)
  tab.click("Put it there")
  expect verdict(tab)[1] == "Thinking…"
  tab
}

test "a slide that's made while it's thinking isn't undone" {
  (key, expected) = each(("up", "birch 0 0, cherry 0 -1"), ("down", "cherry 0 1"))
  tab = start_putting([("cherry", 0, 0)])
  tab.press_in("Slide Cherry", key)
  wait(5s)
  expect lying(tab).join(", ") == expected
}

test "a piece that's picked up while it's thinking isn't left in the air" {
  tab = start_putting([])
  tab.press_in("Pick up Cherry", "enter")
  wait(3s)
  expect lying(tab) == ["cherry 0 0"] and tab.count(css(".carried")) == 0
}

test "another press while it's thinking puts in no more, and leaves no old hint" {
  tab = start_putting([("birch", 0, 0), ("cherry", 0, -1), ("walnut", -1, 0)])
  tab.click(each("Put it there", "Hint"))
  wait(3s)
  expect lying(tab) == ["birch 0 0", "cherry 0 0", "walnut -1 0"] and not has_hint(tab)
}

test "starting over calls it off" {
  tab = start_putting([])
  tab.click("Start over")
  wait(3s)
  expect lying(tab).is_empty() and not has_hint(tab)
}

test "it leaves the maker's gate and another link's try alone, even if the friend goes there" {
  tab = open_link(Pattern.cottage.gate(), [("oak", 0, 0)])
  cottage = tab.stored(:local, key_of(Pattern.cottage.gate()))
  tab.store(:local, "gate", json.encode(code_of(:wicket)))
  tab.visit(address_of(Pattern.wicket.gate()))
  wait(1s)
  _ = ask(tab)
  put(tab)
  _ = ask(tab)
  for button in ["Put it there", "Carve your own", "Slide by hand"] { tab.click(button) }
  expect places_seen(tab, "birch", 2s) == ["0 0"] and tab.count(css("#stage .is-out")) == 0
  expect saved_code(tab) == code_of(:wicket)
    and tab.stored(:local, key_of(Pattern.cottage.gate())) == cottage
  tab.back()
  wait(1s)
  expect lying(tab) == ["cherry 0 0"]
}

// Presses the button, and watches each piece that comes in or goes out. Gives those that weren't in
// the clear as they did.
fn hooked_while_putting(tab: BrowserTab) -> List<Text> {
  woods = ["birch", "ash", "cherry"]
  var hooked = List<Text>(), last = List<(Int, Int)?>(), last_places = List<(Int, Int)>()
  for frame in 0..100 {
    places = woods.map(wood => place_of(tab, wood))
    now: List<(Int, Int)?> = List.filled_by(3, turn => {
      if tab.count(css("#plank-{woods[turn]}.is-out")) == 0 { some(places[turn]) } else { none }
    })

    if frame == 0 { tab.click("Put it there") }
    for turn, was in last {
      if (was is none) == (now[turn] is none) { continue }
      (others, place) = if was is none { (last, last_places[turn]) } else { (now, places[turn]) }
      if not is_in_the_clear(notation.write(drawn("bac", closed_pocket)), others, turn, place) {
        hooked.push(woods[turn])
      }
    }

    (last, last_places) = (now, places)
    wait(30ms)
  }

  hooked
}

test "a piece slides in, where it would be quicker to drop it into a pocket" {
  set_time_limit(2m)
  tab = open_link(drawn("bac", closed_pocket))
  for _ in 0..3 {
    _ = ask(tab)
    expect hooked_while_putting(tab) == []
  }

  expect verdict(tab)[0] == "The gate is whole"
}

test "no hooked piece is taken out to make way" {
  set_time_limit(2m)
  tab = open_link(drawn("bac", closed_pocket), [("birch", 0, 3), ("ash", 0, 3), ("cherry", 0, 3)])
  expect ask(tab).starts_with("Cherry belongs in the outline.")
  expect hooked_while_putting(tab) == []
  expect lying(tab) == ["ash 0 3", "birch 0 3", "cherry 0 0"]
}

const dead_end = "The pieces can't all get home from here."

test "after a piece is put home at a dead end, the hint names the one that's astray" {
  tab = open_link(Pattern.wicket.gate(), [("cherry", -4, 0)])
  _ = ask(tab)
  put(tab)
  expect lying(tab) == ["birch 0 0", "cherry -4 0"]
  expect ask(tab)
    == "{dead_end} Slide Birch out again, with any piece that's in its way, and then bring Cherry home."
  expect not tab.is_visible("Put it there")
    and tab.attribute(css(".hinted"), "data-wood") == "birch"
}

test "that hint only goes on if a piece that goes in earlier isn't home" {
  (y, ending) = each((0, "."), (-1, ", and then bring Birch and Cherry home."))
  tab = open_link(Pattern.wicket.gate(), [("walnut", 4, 0), ("birch", 0, y), ("cherry", 0, y)])
  expect ask(tab) == "{dead_end} Slide Walnut out again, with any piece that's in its way{ending}"
  expect not tab.is_visible("Put it there")
}

test "a hint is still there after Show me how, with its outline and its button" {
  tab = open_link(Pattern.wicket.gate())
  _ = ask(tab)
  for button in ["Show me how", "Back to my try"] { tab.click(button) }
  expect verdict(tab)[1]
    == "Cherry goes in next, and ends up in the outline. It may have to wait elsewhere first."
  expect has_hint(tab)
  put(tab)
  expect lying(tab) == ["cherry 0 0"]
}

// Birch lands in Cherry's outline.
test "a piece that comes in while it's thinking calls it off, and isn't said to be in the way" {
  tab = start_putting([])
  tab.press_in("Pick up Birch", "enter")
  tab.press("enter")
  wait(3s)
  expect lying(tab) == ["birch 1 -1"] and not has_hint(tab) and hint(tab).starts_with("1 of 3 in.")
}
