// What every field has to do with what's entered in it, whichever screen it's on.
import test_tabs { BrowserTab, css }
import ../helpers { open_with, saved_form }
import ../rules/form { Form, form_with }
import ../rules/stories { cast }
import ../rules/wording { sentence }

with test_tabs

test "words of any length are taken whole, or else change nothing and are told the limit" {
  set_time_limit(180s)
  (address, label, most) = each(
    ("/neighbors", "Name of neighbor 1", 40),
    ("/neighbors", "The car", 80),
    ("/questions", "A term in your own words", 500),
  )
  tab = open_with(form_with([]), address)
  for words in ["w".repeat(most), "w".repeat(most + 1), "🚗".repeat(most), "🚗".repeat(most * 3)] {
    tab.type(label, "")
    before = saved_form(tab)
    tab.paste(label, words)
    if address == "/questions" and not tab.is_disabled("Add to the agreement") {
      tab.click("Add to the agreement")
    }

    form = saved_form(tab)
    written = form.terms.all.map(term => sentence(term, form.neighbors))
    is_refused = words.char_count() > most
    expect tab.has_text(css("body"), "up to {most} characters") == is_refused
    expect if is_refused {
      form == before
    } else {
      (written + [form.car, form.neighbors.name(0)]).has(words)
    }
  }
}

const neighbors_fields = [
  "Name of neighbor 2",
  "The car",
  "Money put in by Ana",
  "Miles a month for Ana",
]

type Ending = enter | other_field | other_screen | back

fn end_entry(tab: BrowserTab, ending: Ending) {
  match ending {
    :enter => tab.press("enter")
    :other_field => tab.press("tab")
    :other_screen => {
      tab.click("Agreement")
      tab.back()
    }
    :back => {
      tab.back()
      tab.forward()
    }
  }
}

fn type_by_key(tab: BrowserTab, label: Str, entry: Str) {
  tab.type(label, "")
  for key in entry.chars { tab.press("{key}") }
}

test "each entry in a field is one step to undo and redo, however it's ended" {
  set_time_limit(180s)
  label = each(neighbors_fields)
  tab = open_with(form_with([]), "/agreement")
  tab.click("Neighbors")
  var forms: List<Form> = [saved_form(tab)]
  for ending in Ending.all {
    type_by_key(tab, label, "1{Int(ending)}")
    end_entry(tab, ending)
    expect saved_form(tab) != forms.last()
    forms.push(saved_form(tab))
  }

  for form in reverse forms[..forms.size - 1] {
    tab.click("Undo")
    expect saved_form(tab) == form
  }

  expect tab.is_disabled("Undo")
  for form in forms[1..] {
    tab.click("Redo")
    expect saved_form(tab) == form
  }
}

test "a refused figure changes nothing and isn't a step, even if its first keys made a good one" {
  tab = open_with(form_with([]), "/neighbors")
  for label in ["Money put in by Ana", "Miles a month for Ana"] {
    type_by_key(tab, label, "2000000")
    tab.press("tab")
    expect tab.has_text(css(".toast"), label)
    expect saved_form(tab) == form_with([]) and tab.is_disabled("Undo")
  }
}

// Every field on a screen, and something to enter in it.
fn entries_for(address: Str) -> List<(Text, Text)> {
  match address {
    "/neighbors" => [
      ("Money put in by Ana", "12.50"),
      ("Miles a month for Ana", "13"),
      ("Name of neighbor 1", "Zoe"),
      ("Money put in by Ben", ""),
      ("Miles a month for Ben", ""),
      ("Name of neighbor 2", ""),
      ("The car", "A van"),
    ]
    "/questions" => [("A term in your own words", "No dogs")]
    else => [
      ("Who had the car", "Ben"),
      ("Who has moved away", "Ana"),
      ("Unexplained scratch ($)", "14.50"),
    ]
  }
}

test "whatever is entered in any field is still there after a reload" {
  set_time_limit(180s)
  address = each("/neighbors", "/questions", "/situations/scratch", "/situations/kept/1")
  var form = form_with([])
  for seat in 2..4 { form.remove_neighbor(seat) }
  form.keep(cast(:scratch, 0, none).with_figure(0, 900))
  tab = open_with(form, address)
  expect tab.count(css("input:not([type=radio]), textarea, select")) == entries_for(address).size
  for (label, entry) in entries_for(address) {
    before = tab.value(label)
    tab.type(label, entry)
    entered = tab.value(label)
    tab.reload()
    expect entered != before and (label, tab.value(label)) == (label, entered)
  }
}
