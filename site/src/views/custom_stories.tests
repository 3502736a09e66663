// How the screens show and settle a situation that the neighbors have made up, with figures that
// were worked out by hand. Making one is tested in sketch_screen.tests.
import test_tabs { BrowserTab, css }
import ../golden/old_files { ready_text }
import ../helpers {
  add_term, agreement_text, begin_story, expect_standing, name_line, open_story, open_with,
  pick_answer, pick_line, reopened_every_way, saved_form, shares_on,
}
import ../rules/custom { story_with }
import ../rules/form { Form, adding, ready_form, with_two_bridges }
import ../rules/items { permit, permit_renewal, tolls }
import ../rules/stories { cast }

with test_tabs

test "one term serves every situation with its line, and is changed or taken out from any" {
  set_time_limit(120s)
  tab = open_with(with_two_bridges(), "/situations")
  expect tab.texts(css("h1, h2")) == ["3 gaps to settle", "Still open 2 of 17", "Settled 15 of 17"]
  tab.click("Work through them")
  expect tab.is_visible("Nobody has agreed to pay this. No answer covers a line that you named.")
  tab.click("Add a term for tolls")
  tab.click("Whoever was driving pays for tolls.")
  tab.click("Add this term")
  expect shares_on(tab) == ["Ana $23.50"]

  tab.click("Next open situation")
  expect shares_on(tab) == ["Ana $310.00"]
    and tab.texts(css(".is-gap h2")) == ["The parking permit"]
  tab.click("Change the term for tolls")
  expect tab.is_checked("Whoever was driving pays for tolls.") and tab.is_disabled("Use this term")
  tab.click("Cleo pays for tolls.")
  tab.click("Use this term")
  tab.back()
  expect shares_on(tab) == ["Cleo $23.50"]

  tab.click("Take out the term for tolls")
  expect saved_form(tab) == with_two_bridges() and tab.is_visible("Add a term for tolls")
}

test "it links to its questions and back, and is shown beside them" {
  var form = ready_form()
  form.put_story(story_with([permit_renewal]))
  form.adopt(adding(permit_renewal, :named(1)))
  tab = open_with(form, "/situations/ours-1")
  tab.click("What happens to their jobs?")
  expect tab.texts(css(".way-back .badge")) == ["Gap"]
  expect tab.texts(css("aside h3")).last() == "Our story 1"
  tab.click(css("[data-choice=handover_turns]"))
  expect tab.texts(css(".way-back .badge")) == ["Settled"]
  tab.click("Back to “Our story 1”")
  expect tab.texts(css(".doer")) == ["Ben does it."] and tab.count(css(".story, .moved")) == 0
}

test "each of its bills has a row in the table, and names a mover while it's told with one" {
  var form = with_two_bridges()
  form.put_story(story_with([tolls, permit_renewal], number: 1))
  form.adopt(adding(tolls, :split(:equally, :usual)))
  form.adopt(adding(permit, :named(3)))
  form.adopt(adding(permit_renewal, :named(1)))
  rows = open_with(form, "/situations?show=bills").texts(css("tbody tr:has(small) > :first-child"))
  expect rows[rows.size - 3..] == [
    "Tolls Our story 1, with Ben moved away",
    "The parking permit Our story 2",
    "Tolls Our story 2",
  ]
}

test "a bill and a driver can be tried in it, but there's no version to keep or to remove" {
  var form = with_two_bridges()
  form.adopt(adding(tolls, :driver))
  form.keep(cast(:crash, 0, none).with_figure(0, 5))
  tab = open_with(form, "/situations/ours-1")
  tab.type("Who had the car", "Dev")
  tab.type("Tolls ($)", "7")
  tab.reload()
  expect shares_on(tab) == ["Dev $7.00"] and tab.texts(css(".story")) == ["Dev had the car."]
  expect tab.texts(css(".what-if button")) == ["Put it back"] and saved_form(tab) == form
  tab.click("Put it back")
  expect shares_on(tab) == ["Ana $23.50"]

  for address in ["/situations/kept/2", "/situations/ours-3"] {
    tab.visit(address)
    expect tab.is_visible("That situation isn't here any more")
  }
}

fn with_the_permit_added() -> BrowserTab {
  tab = open_with(ready_form(), "/situations")
  begin_story(tab, "The permit runs out")
  name_line(tab, 1, "the parking permit", "A cost of having the car", "$180.01")
  name_line(tab, 2, "renewing the permit", "A job")
  tab.click("Save and try it")
  tab
}

fn settle_the_permit(tab: BrowserTab) {
  split = "We split the cost of the parking permit by ownership share."
  add_term(tab, "the parking permit", split, of_sentences: 7)
  add_term(
    tab,
    "renewing the permit",
    "Ben is responsible for renewing the permit.",
    of_sentences: 5,
  )
  expect tab.texts(css("nav .badge")) == ["1"]
  expect tab.texts(css(".is-gap h2")) == ["Renewing the permit"]
  expect tab.texts(css(".story")) == ["Ben moved away last month, and hasn't been bought out."]
  tab.click("What happens to their jobs?")
  tab.click(css("[data-choice=handover_turns]"))
}

const permit_example = """
  The permit runs out
  - The parking permit, $180.01: Ana pays $60.01, Ben pays $45.00, Cleo pays $45.00 and Dev pays $30.00. (terms 1 and 23)
  - Renewing the permit: Ben does it. (term 24)

  """

test "a permit is two gaps, then one after a move, and then two last terms and a last example" {
  set_time_limit(180s)
  tab = with_the_permit_added()
  expect_standing(tab, situations: 16, terms: 21, is_ready: false)
  expect tab.texts(css(".unsettled li")) == [
    "The permit runs out. The parking permit, $180.01: no term settles this.",
    "The permit runs out. Renewing the permit: no term settles this.",
  ]
  tab.click("settled what's open")
  expect tab.texts(css("h1")) == ["2 gaps to settle"]
  tab.click("Work through them")
  settle_the_permit(tab)

  expect_standing(tab, situations: 16, terms: 24, is_ready: true)
  expect tab.texts(css("h2:has(+ .clauses)")).last() == "Our own costs and duties"
  expect tab.texts(css(".clauses:last-of-type li")) == [
    "23. We split the cost of the parking permit by ownership share.",
    "24. Ben is responsible for renewing the permit.",
  ]
  expect agreement_text(tab).ends_with("\n\n{permit_example}")

  tab.visit("/situations?show=bills")
  cells = tab.texts(css("tbody tr:has(small) > *"))
  expect cells[cells.size - 7..] == [
    "The parking permit The permit runs out",
    "$60.01",
    "$45.00",
    "$45.00",
    "$30.00",
    "–",
    "$180.01",
  ]
}

test "a mover who pays only insurance and registration pays nothing for the permit" {
  set_time_limit(180s)
  tab = with_the_permit_added()
  settle_the_permit(tab)
  tab.click(css("[data-choice=moving_standing]"))
  expect_standing(tab, situations: 16, terms: 24, is_ready: true)

  open_story(tab, "The permit runs out")
  tab.type("Who has moved away", "Ana")
  expect shares_on(tab) == ["Ben $67.51", "Cleo $67.50", "Dev $45.00"]
  expect tab.texts(css(".what-if button")) == ["Put it back"]
  expect agreement_text(tab).ends_with("\n\n{permit_example}")
}

test "tolls keep their term until the last bridge goes, and one Undo brings both back" {
  set_time_limit(180s)
  tab = open_with(ready_form(), "/situations")
  begin_story(tab, "Over the bridge")
  name_line(tab, 1, "tolls", "A cost from an owner's trip", "23.50")
  tab.click("Save and try it")
  add_term(tab, "tolls", "Whoever was driving pays for tolls.", of_sentences: 10)
  expect tab.texts(css(".story")) == ["Ana had the car."] and shares_on(tab) == ["Ana $23.50"]

  begin_story(tab, "A summer of bridges")
  pick_line(tab, 1, "Tolls", "$310")
  tab.click("Save and try it")
  expect shares_on(tab) == ["Ana $310.00"]
  expect_standing(tab, situations: 17, terms: 22, is_ready: true)

  open_story(tab, "Over the bridge")
  tab.click("Remove this situation")
  expect tab.count(css(".toast")) == 0
  expect_standing(tab, situations: 16, terms: 22, is_ready: true)

  with_one_bridge = saved_form(tab)
  open_story(tab, "A summer of bridges")
  tab.click("Remove this situation")
  expect tab.has_text(
    css(".toast"),
    "“Tolls” is in no situation now, so it's off the list, and its term has been taken out too.",
  )
  tab.click("Add a situation of your own")
  expect tab.texts(css("option")).has("Tow") and not tab.texts(css("option")).has("Tolls")
  expect agreement_text(tab) == ready_text
  tab.click("Undo")
  expect saved_form(tab) == with_one_bridge
}

test "a guest pays the first $500 of an impound fee, or else whoever stands behind them does" {
  set_time_limit(180s)
  tab = open_with(ready_form(), "/situations")
  begin_story(tab, "Towed from a bus lane")
  name_line(tab, 1, "a guest's impound fee", "A cost from a guest's trip", "$725.55")
  tab.click("The guest pays")
  tab.click("Save and try it")
  add_term(
    tab,
    "a guest's impound fee",
    "Whoever was driving pays the first $500 of the cost of a guest's impound fee. We split the rest equally.",
    of_sentences: 10,
  )
  others: List<Text> = ["Ben $56.39", "Cleo $56.39", "Dev $56.38"]
  expect shares_on(tab) == ["Ana $56.39"] + others + ["The guest $500.00"]

  tab.click("Change this situation")
  tab.click("The guest won't pay")
  tab.click("Save and try it")
  expect tab.texts(css(".story")) == ["Ana lent the car to a guest. The guest won't pay."]
  expect shares_on(tab) == ["Ana $556.39"] + others

  tab.click("What if a guest won't pay?")
  tab.click("Clear the answer to: What if a guest won't pay?")
  tab.click("Back to “Towed from a bus lane”")
  expect tab.texts(css(".is-gap .needed a")) == ["What if a guest won't pay?"]
}

test "a write-off goes by the form's terms but for the payout, which a mover shares in" {
  set_time_limit(180s)
  tab = open_with(ready_form(), "/situations")
  begin_story(tab, "The car is written off")
  pick_line(tab, 1, "Deductible", "$2,500")
  pick_line(tab, 2, "Dealing with the insurer")
  name_line(tab, 3, "the insurer's payout", "Money that we receive", "$11,350.01")
  tab.click("Save and try it")
  expect tab.texts(css(".is-gap h2")) == ["The insurer's payout"]
  add_term(
    tab,
    "the insurer's payout",
    "All owners, even one who has moved away, split the insurer's payout by ownership share.",
    of_sentences: 3,
  )
  expect_standing(tab, situations: 16, terms: 22, is_ready: true)
  expect agreement_text(tab).ends_with("""
    The car is written off
    Ana had the car.
    - Deductible, $2,500.00: Ana pays $2,500.00. (term 11)
    - Dealing with the insurer: Ana does it. (term 13)
    - The insurer's payout, $11,350.01: Ana gets $3,783.34, Ben gets $2,837.50, Cleo gets $2,837.50 and Dev gets $1,891.67. (terms 1 and 22)

    """)

  pick_answer(tab, :moving_stops)
  open_story(tab, "The car is written off")
  tab.type("Who has moved away", "Cleo")
  expect tab.texts(css(".moved .nameplate")) == ["Cleo"]
  expect shares_on(tab)[1..]
    == ["Ana $3,783.34", "Ben $2,837.50", "Cleo $2,837.50", "Dev $1,891.67"]
}

test "a choice that's made in our situation settles the form's story too, and outlasts ours" {
  set_time_limit(180s)
  tab = open_with(ready_form(), "/situations")
  pick_answer(tab, :fuel_by_miles)
  begin_story(tab, "A guest's long trip")
  pick_line(tab, 1, "Guest's fuel", "$90")
  tab.click("The guest pays")
  tab.click("Save and try it")
  expect tab.texts(css(".is-contradiction h2")) == ["Guest's fuel"]
  tab.click("Who pays for fuel?")
  expect tab.texts(css("#question-fuel .trouble a"))
    == ["A cousin borrows it for the weekend", "A guest's long trip"]

  tab.click(css(".trouble a", text: "A guest's long trip"))
  tab.click("Use this one: A guest pays for their own fuel, tickets, cleaning and damage.")
  expect shares_on(tab) == ["The guest $90.00"]
  expect_standing(tab, situations: 16, terms: 22, is_ready: true)
  open_story(tab, "A guest's long trip")
  tab.click("Remove this situation")
  expect_standing(tab, situations: 15, terms: 22, is_ready: true)
}

fn expect_the_permit_without_ben(tab: BrowserTab) {
  open_story(tab, "The permit runs out")
  expect shares_on(tab) == ["Ana $80.01", "Cleo $60.00", "Dev $40.00"]
  expect tab.texts(css(".is-gap h2")) == ["Renewing the permit"]
}

test "the permit outlasts Ben, and is the same after a reload, from a link and from a file" {
  set_time_limit(180s)
  tab = with_the_permit_added()
  settle_the_permit(tab)
  tab.click("Neighbors")
  tab.click("Remove Ben")
  expect_the_permit_without_ben(tab)
  for opened in reopened_every_way(tab) { expect_the_permit_without_ben(opened) }
}
