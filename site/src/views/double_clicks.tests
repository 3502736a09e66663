// What a double click leaves on the form, and in a situation that's being made.
import test_tabs { BrowserTab, css, role, wait }
import ../helpers { begin_three_lines, lines_on, open_with }
import ../rules/custom { story_with }
import ../rules/form { Form, adding, ready_form }
import ../rules/items { permit, tolls }
import ../rules/stories { cast }
import ../rules/terms { Writing, answer }

with test_tabs

test "a double click removes one line" {
  set_time_limit(120s)
  tab = open_with(ready_form(), "/situations")
  begin_three_lines(tab)
  tab.double_click("Remove line 1")
  expect lines_on(tab) == ["the visitor pass 25", "the garage 90"]
  wait(1s)
  tab.click("Remove line 1")
  expect lines_on(tab) == ["the garage 90"]
}

test "a double click takes out one written term, and a later click takes the next" {
  set_time_limit(120s)
  tab = open_with(ready_form(), "/questions?topic=fuel")
  written: List<Text> = ["Use regular.", "Keep receipts.", "Never under a quarter tank."]
  for words in written {
    tab.type("A term in your own words", words)
    tab.click("Add to the agreement")
  }

  tab.double_click("Take out: Use regular.")
  expect tab.texts(css(".words")) == written[1..]
  wait(1s)
  tab.click("Take out: Keep receipts.")
  expect tab.texts(css(".words")) == written[2..]
}

// There are two or more of everything that can be removed. Choosing a side about the guest's dent
// while Ben has the car leaves another choice for when he doesn't.
fn with_several_of_everything() -> Form {
  var form = ready_form()
  for seat in 0..2 { form.keep(cast(:crash, seat, none)) }
  for number in 1..=2 {
    form.put_story(story_with([permit, tolls, :tow], number: number))
  }

  for item in [permit, tolls, :guest_dent, :fuel, :ticket] { form.adopt(adding(item, :named(1))) }
  for term in [answer(:guest_costs_host), answer(:damage_equally)] { form.adopt(term) }
  form.rule(:fuel, answer(:fuel_driver), [adding(:fuel, :named(1))])
  form.rule(:ticket, answer(:tickets_driver), [adding(:ticket, :named(1))])
  for words in ["Use regular.", "Keep receipts."] {
    form.adopt(:writing(Writing { topic: :fuel, words }))
  }

  form
}

// These are meant to be pressed again and again.
const repeating: [Str] = ["Add a neighbor", "Add a line"]

// The screen has each control as "[Its label]".
fn buttons_on(tab: BrowserTab) -> List<Text> {
  screen = tab.screen()
  labels = screen.split('[').list()[1..].map(piece => Text(piece.cut(']').0))
  labels.filter(label => not repeating.has(label) and tab.count(role(:button, label)) == 1)
}

// What's on the form, and what's being typed, once the button has been pressed on a fresh screen.
fn left_by(address: Str, label: Str, press: fn(BrowserTab, Str), browser: Str) -> List<Text?> {
  tab = open_with(with_several_of_everything(), address, browser: "{browser} {label}")
  press(tab, role(:button, label))
  left = ["shared-car", "unfinished-stories"].map(key => tab.stored(:unsent, key))
  tab.close()
  left
}

test "a double click on any button does just what one click does" {
  set_time_limit(240s)
  address = each(
    "/neighbors",
    "/questions?topic=fuel",
    "/situations/road_trip",
    "/situations/guest_wont_pay",
    "/situations/kept/1",
    "/situations/ours-1",
    "/situations/change/1",
  )
  labels = buttons_on(open_with(with_several_of_everything(), address))
  expect labels.any(label => label != "Share")
  expect labels.filter(
    label => left_by(address, label, (tab, button) => tab.double_click(button), "twice")
      != left_by(address, label, (tab, button) => tab.click(button), "once")
  ) == []
}
