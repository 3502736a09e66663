// How the screens show and settle a situation that the neighbors have made up.
import test_tabs { BrowserTab, css }
import ../helpers { open_with, saved_form, shares_on }
import ../rules/custom { story_with }
import ../rules/form { Form, adding, ready_form, with_two_bridges }
import ../rules/items { permit, permit_renewal, tolls }
import ../rules/stories { cast }

with test_tabs

test "one term serves every situation with its line, and is changed or taken out from any" {
  set_time_limit(120s)
  tab = open_with(with_two_bridges(), "/situations")
  expect tab.texts(css("h1, h2")) == ["3 gaps to settle", "Still open 2 of 17", "Settled 15 of 17"]
  tab.click("Work through them")
  expect tab.is_visible("Nobody has agreed to pay this. No answer covers a line that you named.")
  tab.click("Add a term for tolls")
  tab.click("Whoever was driving pays for tolls.")
  tab.click("Add this term")
  expect shares_on(tab) == ["Ana $23.50"]

  tab.click("Next open situation")
  expect shares_on(tab) == ["Ana $310.00"]
    and tab.texts(css(".is-gap h2")) == ["The parking permit"]
  tab.click("Change the term for tolls")
  expect tab.is_checked("Whoever was driving pays for tolls.") and tab.is_disabled("Use this term")
  tab.click("Cleo pays for tolls.")
  tab.click("Use this term")
  tab.back()
  expect shares_on(tab) == ["Cleo $23.50"]

  tab.click("Take out the term for tolls")
  expect saved_form(tab) == with_two_bridges() and tab.is_visible("Add a term for tolls")
}

test "it links to its questions and back, and is shown beside them" {
  var form = ready_form()
  form.put_story(story_with([permit_renewal]))
  form.adopt(adding(permit_renewal, :named(1)))
  tab = open_with(form, "/situations/ours-1")
  tab.click("What happens to their jobs?")
  expect tab.texts(css(".way-back .badge")) == ["Gap"]
  expect tab.texts(css("aside h3")).last() == "Our story 1"
  tab.click(css("[data-choice=handover_turns]"))
  expect tab.texts(css(".way-back .badge")) == ["Settled"]
  tab.click("Back to “Our story 1”")
  expect tab.texts(css(".doer")) == ["Ben does it."] and tab.count(css(".story, .moved")) == 0
}

test "each of its bills has a row in the table, and names a mover while it's told with one" {
  var form = with_two_bridges()
  form.put_story(story_with([tolls, permit_renewal], number: 1))
  form.adopt(adding(tolls, :split(:equally, :usual)))
  form.adopt(adding(permit, :named(3)))
  form.adopt(adding(permit_renewal, :named(1)))
  rows = open_with(form, "/situations?show=bills").texts(css("tbody tr:has(small) > :first-child"))
  expect rows[rows.size - 3..] == [
    "Tolls Our story 1, with Ben moved away",
    "The parking permit Our story 2",
    "Tolls Our story 2",
  ]
}

test "a bill and a driver can be tried in it, but there's no version to keep or to remove" {
  var form = with_two_bridges()
  form.adopt(adding(tolls, :driver))
  form.keep(cast(:crash, 0, none).with_figure(0, 5))
  tab = open_with(form, "/situations/ours-1")
  tab.type("Who had the car", "Dev")
  tab.type("Tolls ($)", "7")
  tab.reload()
  expect shares_on(tab) == ["Dev $7.00"] and tab.texts(css(".story")) == ["Dev had the car."]
  expect tab.texts(css(".what-if button")) == ["Put it back"] and saved_form(tab) == form
  tab.click("Put it back")
  expect shares_on(tab) == ["Ana $23.50"]

  for address in ["/situations/kept/2", "/situations/ours-3"] {
    tab.visit(address)
    expect tab.is_visible("That situation isn't here any more")
  }
}
