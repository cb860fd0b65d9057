// A friend's try at a link, which is saved in their browser.
import test_tabs { BrowserTab, css, open_tab, wait }
import ./link
import ./patterns { Pattern }
import ./physics { Offset }
import ./visitor { carry_in, drawn_at, hint, slide, verdict }

with test_tabs

fn address_of(pattern: Pattern) -> Text { "/?heap={link.token_for(pattern.gate())}" }

fn open_link(pattern: Pattern) -> BrowserTab {
  tab = open_tab(address_of(pattern))
  wait(1s)
  tab
}

fn heap(tab: BrowserTab) -> List<Text> { tab.texts(css(".heap button")) }

// Cherry is just inside the left opening.
fn start_wicket() -> BrowserTab {
  tab = open_link(:wicket)
  carry_in(tab, "Cherry", Offset { x: -4, y: 0 })
  tab
}

fn finish_wicket(tab: BrowserTab) {
  slide(tab, "Cherry", ["right", "right", "up", "right", "right"])
  carry_in(tab, "Birch", Offset { x: -2, y: -1 })
  slide(tab, "Birch", ["right", "right"])
  carry_in(tab, "Walnut", Offset { x: -3, y: 1 })
  slide(tab, "Walnut", ["right"])
  slide(tab, "Birch", ["down"])
  slide(tab, "Walnut", ["right", "up"])
  slide(tab, "Cherry", ["left"])
  slide(tab, "Birch", ["left"])
  slide(tab, "Cherry", ["down"])
  slide(tab, "Walnut", ["right"])
}

type Return = reload | back | link

fn leave_and_return(tab: BrowserTab, way: Return) {
  address = tab.address()
  match way {
    :reload => tab.reload()
    :back => {
      tab.click("Carve your own")
      tab.back()
    }
    :link => {
      tab.visit("/")
      tab.visit(address)
    }
  }

  wait(1s)
}

test "a friend comes back to their try, with the piece that was in the air on the heap" {
  set_time_limit(2m)
  way = each(Return.reload, :back)
  tab = start_wicket()
  tab.click("Pick up Birch")
  leave_and_return(tab, way)
  expect drawn_at(tab, "cherry") == "-4 0" and heap(tab) == ["B", "W"]
  expect hint(tab).starts_with("1 of 3 in.") and tab.count(css(".lifted")) == 0
  finish_wicket(tab)
  leave_and_return(tab, way)
  expect verdict(tab)[0] == "The gate is whole"
}

test "starting over empties that link's try, and no other" {
  (wicket, cottage) = (start_wicket(), open_link(:cottage))
  carry_in(cottage, "Oak", Offset { x: -5, y: -1 })
  wicket.click("Start over")
  for tab in [wicket, cottage] { leave_and_return(tab, :reload) }
  expect heap(wicket) == ["B", "C", "W"]
  expect heap(cottage) == ["E", "L", "P"] and drawn_at(cottage, "oak") == "-5 -1"
}
