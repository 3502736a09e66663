// What every field has to do with what's entered in it, whichever screen it's on.
import test_tabs { css }
import ../helpers { open_with, saved_form }
import ../rules/form { form_with }
import ../rules/wording { sentence }

with test_tabs

test "words of any length are taken whole, or else change nothing and are told the limit" {
  set_time_limit(180s)
  (address, label, most) = each(
    ("/neighbors", "Name of neighbor 1", 40),
    ("/neighbors", "The car", 80),
    ("/questions", "A term in your own words", 500),
  )
  size = each(1, most, most + 1, most * 3)
  words = each("w", "🚗").repeat(size)
  tab = open_with(form_with([]), address)
  tab.type(label, "")
  before = saved_form(tab)
  tab.paste(label, words)
  if address == "/questions" and not tab.is_disabled("Add to the agreement") {
    tab.click("Add to the agreement")
  }

  form = saved_form(tab)
  entered =
    [form.car, form.neighbors.name(0)] + form.terms.all.map(term => sentence(term, form.neighbors))
  expect if size <= most { entered.has(words) } else { form == before }
  expect tab.has_text(css("body"), "up to {most} characters") == (size > most)
}
