import test_tabs { css, open_blank_tab, open_tab, wait }
import ./patterns { Pattern }
import ./visitor { address_of, verdict }

with test_tabs

test "the first visit shows a gate with a shortcut, which the page can fix" {
  tab = open_tab("/")
  expect tab.texts(css("#stage .plank")) == ["1", "2", "3", "4", "5"]
  wait(1s)
  expect verdict(tab)[0] == "There's a shortcut"
  tab.click("Find a fix")
  wait(1s)
  tab.click(css(".fixes button:first-of-type"))
  wait(1s)
  expect verdict(tab)[0] == "The order is forced"
}

test "README.md's example goes from Leaky Latch to a friend's whole gate" {
  set_time_limit(2m)
  tab = open_tab("/")
  wait(1s)
  expect verdict(tab) == ["There's a shortcut", "Walnut can come out before Oak, in 8 slides."]
  tab.click("Show me")
  tab.click("Find a fix")
  wait(1s)
  tab.click(css(".fixes .move", text: "Grow Birch here"))
  wait(1s)
  expect verdict(tab) == [
    "The order is forced",
    "The search tried all 370 positions, and no piece can leave out of turn. It comes apart in 20 slides.",
  ]
  for button in ["Hand it to a friend", "Copy link", "Try it yourself"] { tab.click(button) }
  wait(1s)
  expect tab.count(css(".heap button")) == 5
  for wood in ["Cherry", "Plum", "Birch", "Walnut", "Oak"] {
    tab.click("Hint")
    wait(1s)
    expect verdict(tab)[1].starts_with("{wood} goes in next")
    tab.click("Put it there")
    wait(5s)
  }

  expect verdict(tab)[0] == "The gate is whole"
}

test "a saved gate that can't be read gives way to the first pattern" {
  tab = open_blank_tab()
  tab.store(:local, "gate", `"xx-no-gate"`)
  tab.visit("/")
  expect tab.count(css("#stage .plank")) == 5
}

test "a saved gate that can't be read is set aside, and isn't wiped out by the next cut" {
  tab = open_blank_tab()
  text = each(`"xx-no-gate"`, "not JSON")
  tab.store(:local, "gate", text)
  tab.visit("/")
  tab.click("Wider")
  expect tab.stored(:local, "gate.unread") == text
}

fn addresses() -> List<Text> { ["/", address_of(Pattern.old_rectory.gate())] }

test "both screens fit a phone" {
  tab = open_tab(addresses()[each(0, 1)])
  tab.resize(360, 740)
  wait(1s)
  expect not tab.overflows_horizontally(css("html"))
}

test "random use breaks neither screen" {
  set_time_limit(2m)
  open_tab(addresses()[each(0, 1)]).run_random_steps(60)
}
