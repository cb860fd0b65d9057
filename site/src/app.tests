import test_tabs { css, open_blank_tab, open_tab, wait }
import ./patterns { Pattern }
import ./visitor { address_of, verdict }

with test_tabs

test "the first visit shows a gate with a shortcut, which the page can fix" {
  tab = open_tab("/")
  expect tab.texts(css("#stage .plank")) == ["1", "2", "3", "4", "5"]
  wait(1s)
  expect verdict(tab)[0] == "There's a shortcut"
  tab.click("Find a fix")
  wait(1s)
  tab.click(css(".fixes button:first-of-type"))
  wait(1s)
  expect verdict(tab)[0] == "The order is forced"
}

test "a saved gate that can't be read gives way to the first pattern" {
  tab = open_blank_tab()
  tab.store(:local, "gate", `"xx-no-gate"`)
  tab.visit("/")
  expect tab.count(css("#stage .plank")) == 5
}

test "a saved gate that can't be read is set aside, and isn't wiped out by the next cut" {
  tab = open_blank_tab()
  text = each(`"xx-no-gate"`, "not JSON")
  tab.store(:local, "gate", text)
  tab.visit("/")
  tab.click("Wider")
  expect tab.stored(:local, "gate.unread") == text
}

fn addresses() -> List<Text> { ["/", address_of(Pattern.old_rectory.gate())] }

test "both screens fit a phone" {
  tab = open_tab(addresses()[each(0, 1)])
  tab.resize(360, 740)
  wait(1s)
  expect not tab.overflows_horizontally(css("html"))
}

test "random use breaks neither screen" {
  set_time_limit(2m)
  open_tab(addresses()[each(0, 1)]).run_random_steps(60)
}
