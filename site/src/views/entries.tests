// What every field has to do with what's entered in it, whichever screen it's on.
import test_tabs { css }
import ../helpers { open_with, saved_form }
import ../rules/form { form_with }
import ../rules/wording { sentence }

with test_tabs

test "words of any length are taken whole, or else change nothing and are told the limit" {
  set_time_limit(180s)
  (address, label, most) = each(
    ("/neighbors", "Name of neighbor 1", 40),
    ("/neighbors", "The car", 80),
    ("/questions", "A term in your own words", 500),
  )
  tab = open_with(form_with([]), address)
  for words in ["w".repeat(most), "w".repeat(most + 1), "🚗".repeat(most), "🚗".repeat(most * 3)] {
    tab.type(label, "")
    before = saved_form(tab)
    tab.paste(label, words)
    if address == "/questions" and not tab.is_disabled("Add to the agreement") {
      tab.click("Add to the agreement")
    }

    form = saved_form(tab)
    written = form.terms.all.map(term => sentence(term, form.neighbors))
    is_refused = words.char_count() > most
    expect tab.has_text(css("body"), "up to {most} characters") == is_refused
    expect if is_refused {
      form == before
    } else {
      (written + [form.car, form.neighbors.name(0)]).has(words)
    }
  }
}
