// These go through the whole page. Each screen's own tests are beside it in views/.
import random
import test_tabs { BrowserTab, css, open_tab }
import ./helpers { open_with }
import ./rules/custom { CustomStory, story_with }
import ./rules/example { example_form }
import ./rules/form { form_with, fullest_form, with_sample_items }
import ./rules/terms { answer }
import ./rules/money { Usd, dollars, max_amount }
import ./rules/stories { Story, cast, items_in, form_stories }
import ./rules/trial { finished }

with test_tabs

const screens = [
  "/", "/neighbors", "/questions", "/questions?topic=leaving&from=dent_after_move", "/situations",
  "/situations?show=bills", "/situations/dent_after_move", "/situations/buyout", "/situations/new",
  "/agreement",
]

test "the README's example runs as it's shown" {
  set_time_limit(120s)
  tab = open_tab("/")
  tab.click("Try the example")
  expect tab.texts(css("h1, h2"))
    == ["4 contradictions and 5 gaps to settle", "Still open 9 of 15", "Settled 6 of 15"]

  tab.click("A guest dents the door after an owner moves")
  expect tab.has_text(css(".story"), "Ben moved away last month")
  expect tab.has_text(css(".story"), "Cleo's guest")
  expect tab.texts(css("#finding-guest_dent .bill")) == ["$875.50"]
  expect tab.texts(css(".offer:first-child li:not(.sum)"))
    == ["Ana $93.88", "Ben $93.88", "Cleo $93.87", "Dev $93.87", "The guest $500.00"]
  expect tab.texts(css(".offer:last-child li:not(.sum)")) == ["Cleo $875.50"]

  tab.click(css(".offer:last-child button"))
  tab.click("All situations")
  expect tab.texts(css("h1, h2"))
    == ["2 contradictions and 5 gaps to settle", "Still open 7 of 15", "Settled 8 of 15"]
}

test "the example's neighbors settle each point in turn, until the agreement is complete" {
  set_time_limit(120s)
  tab = open_tab("/")
  tab.click("Try the example")
  tab.click("Work through them")

  // This answer also settles the renewal with one owner gone.
  tab.click("What happens to their jobs?")
  tab.click(css("[data-choice=handover_turns]"))
  tab.click("Back to “The yearly bills arrive”")
  tab.click("Next open situation")
  tab.click(css("#finding-tow a"))
  tab.click(css("[data-choice=breakdown_by_miles]"))
  tab.click("Back to “Stranded 90 miles from home”")

  // That answer leaves out a driver's mistakes, so the wrong fuel is no longer in dispute.
  tab.click("Next open situation")
  tab.click("Add a term for a lost key")
  tab.click("The owner who had the car pays for a lost key.")
  tab.click("Add this term")

  // The second choice, about a guest's damage, settles two situations.
  for _ in 0..2 {
    tab.click("Next open situation")
    tab.click(css(".offer:last-child button"))
  }

  tab.click("Next open situation")
  tab.click("Add a term for changing the title when an owner leaves")
  tab.click("We take turns changing the title when an owner leaves.")
  tab.click("Add this term")

  tab.click("Read the agreement")
  expect tab.is_visible("If this were your own, it would be ready to sign.")
  expect tab.count(css(".signatures b")) == 4 and tab.has_text(css(".stamp"), "Example")
  clauses = tab.texts(css(".clauses span"))
  expect clauses.size == 24
  expect clauses[15]
    == "The owner who lends the car pays for the guest's fuel, tickets, cleaning and damage."
  expect clauses[17..19] == [
    "For a guest's fuel, term 16 applies and term 5 doesn't.",
    "For damage done by a guest, term 16 applies and term 11 doesn't.",
  ]
}

test "changing an answer after a choice was made takes the agreement back to a draft" {
  tab = open_with(finished(example_form()), "/questions?topic=damage")
  expect tab.count(css("nav .badge")) == 0
  tab.click(css("[data-choice=damage_driver]"))
  tab.click("Agreement")
  expect tab.count(css(".signatures")) == 0 and tab.count(css(".unsettled li")) == 2
}

test "the largest figures are divided to the cent in a browser too" {
  var form = example_form()
  for seat in 0..3 {
    form.change_neighbor(seat, details => details.paid_in = 1_000_000)
  }

  form.change_neighbor(3, details => details.paid_in = 0)
  tab = open_with(form, "/situations/yearly_bills")
  tab.type("Insurance premium ($)", "10,000,000")
  expect tab.texts(css("#finding-insurance li"))
    == ["Ana $3,333,333.34", "Ben $3,333,333.33", "Cleo $3,333,333.33", "In all $10,000,000.00"]
}

// Tries every money field on the screen with a drawn amount, and then with a cent too much.
fn try_money_fields(tab: BrowserTab, labels: [Text], most: Usd, edit rng: random.Rng) {
  expect tab.count(css("input[inputmode=decimal]")) == labels.size
  for label in labels {
    amount = Usd.units(rng.below(most.units + 1))
    for typed in [dollars(amount), dollars(most + 0.01)] {
      tab.type(label, typed)
      tab.press("enter")
      expect (label, tab.value(label)) == (label, "{amount}")
    }

    range = "from 0 to {(most.units / 100).with_commas()}."
    expect tab.texts(css(".toast")).any(text => text.starts_with(label) and text.contains(range))
  }
}

test "every money field takes an amount as the page writes it, or else gives its range" {
  set_time_limit(180s)
  var rng = random.new(1)
  tab = open_with(example_form(), "/neighbors")
  owners = example_form().neighbors.all.map(neighbor => "Money put in by {neighbor.name()}")
  try_money_fields(tab, owners, 1_000_000, edit rng)
  for story in form_stories {
    tab.visit("/situations/{story.name}")
    bills = items_in(story)
      .filter(item => item.kind() != :duty)
      .map(item => "{if item == :buyout { "The car's worth" } else { item.label() }} ($)")
    try_money_fields(tab, bills, max_amount, edit rng)
  }
}

test "every screen fits a phone, with six neighbors and a long name" {
  set_time_limit(120s)
  var form = example_form()
  for _ in 0..2 { form.add_neighbor() }
  form.change_neighbor(1, details => details.name = "W".repeat(40))
  tab = open_with(form, "/")
  tab.resize(360, 740)
  for address in screens {
    tab.visit(address)
    expect (address, tab.overflows_horizontally(css("html"))) == (address, false)
  }
}

fn expect_on_screen(tab: BrowserTab, selector: Str, width: F64) {
  box = tab.bounding_box(css(selector))
  expect box.x >= 0 and box.x + box.width <= width and not tab.overflows_horizontally(css(selector))
}

test "every screen fits a phone and a desk, with the most and the longest situations of our own" {
  set_time_limit(240s)
  var form = fullest_form("W")
  form.adopt(answer(:fuel_by_miles))
  form.put_story(CustomStory { ..story_with([:guest_fuel], number: 20), title: "W".repeat(80) })
  form.withdraw(form.terms.all[21])
  tab = open_with(form, "/")
  width = each(360, 1280)
  tab.resize(width, 740)
  for address in [
    "/situations", "/situations?show=bills", "/situations/ours-1", "/situations/change/1",
    "/questions?topic=fuel&from=ours-1", "/agreement",
  ] {
    tab.visit(address)
    expect (address, tab.overflows_horizontally(css("html, .card, aside"))) == (address, false)
  }

  tab.visit("/situations/ours-1")
  tab.click(css(".is-gap button", text: "Add a term for just this"))
  expect_on_screen(tab, "dialog", F64(width))
  tab.click("Cancel")
  tab.click("Remove this situation")
  expect_on_screen(tab, ".toast", F64(width))
}

test "Share is on the screen of an upright tablet" {
  tab = open_with(example_form(), "/situations")
  tab.resize(820, 1180)
  share = tab.bounding_box("Share")
  expect share.x + share.width <= 820
}

test "the bar across the top fits a window of any width" {
  set_time_limit(120s)
  tab = open_with(form_with([:fuel_driver]), "/nowhere")
  for width in 321..1300 by 16 {
    tab.resize(width, 700)
    expect (width, tab.overflows_horizontally(css("html"))) == (width, false)
    expect (width, tab.bounding_box(css(".brand")).y >= 0) == (width, true)
  }
}

test "notices stay on the screen and off the bar of steps, in a window of any width" {
  set_time_limit(120s)
  var form = example_form()
  form.keep(cast(:crash, 1, none))
  tab = open_with(form, "/neighbors")
  tab.click("Remove Ben")
  tab.type("Miles a month for Ana", "far")
  tab.press("enter")
  for width in [321, 360, 390, 600, 767, 768, 769, 820, 1024, 1280] {
    tab.resize(width, 700)
    (bar, notices) = (tab.bounding_box(css(".shell nav")), tab.bounding_boxes(css(".toast")))
    expect notices.size == 3
    for notice in notices {
      expect (width, notice.overlaps(bar)) == (width, false)
      expect notice.x >= 0 and notice.x + notice.width <= F64(width)
      expect notice.y >= 0 and notice.y + notice.height <= 700
    }
  }
}

test "no field has a maxlength, with which a browser cuts off a paste and says nothing" {
  set_time_limit(120s)
  tab = open_with(example_form(), "/")
  for address in screens {
    tab.visit(address)
    expect (address, tab.count(css("[maxlength]"))) == (address, 0)
  }
}

test "an address that leads nowhere says so" {
  for address in ["/nowhere", "/situations/flood"] {
    expect open_tab(address).is_visible("There's nothing at this address")
  }

  for number in [0, 1, Int.max_value()] {
    expect open_tab("/situations/kept/{number}").count(css(".playthrough")) == 0
  }
}

test "nothing that's done at random breaks the page" {
  set_time_limit(120s)
  address = each("/neighbors", "/questions", "/situations/dent_after_move", "/situations/new")
  open_with(example_form(), address).run_random_steps(40)
}

test "nor does anything that's done to a situation of our own" {
  set_time_limit(120s)
  address = each("/situations/ours-1", "/situations/change/1")
  open_with(with_sample_items(example_form()), address).run_random_steps(40)
}
