import json
import test_tabs { BrowserTab, css, open_tab }
import ./rules/form { Form }

// Opens the page with a form already saved in the browser.
pub fn open_with(form: Form, address: Str, browser: Str = "tab") -> BrowserTab {
  tab = open_tab(address, browser: browser)
  tab.store(:unsent, "shared-car", json.encode(form))
  tab.reload()
  tab
}

pub fn saved_form(tab: BrowserTab) -> Form {
  json.try_decode<Form>(tab.stored(:unsent, "shared-car") else "") else panic("a form is saved")
}

pub fn open_story(tab: BrowserTab, title: Str) {
  tab.click(css("nav a[href='/situations']"))
  tab.click(title)
}

// These fill in a situation of the neighbors' own. A job's bill is "".
pub fn begin_story(tab: BrowserTab, title: Str) {
  tab.click(css("nav a[href='/situations']"))
  tab.click("Add a situation of your own")
  tab.type("Title", title)
}

pub fn pick_line(tab: BrowserTab, number: Int, label: Str, bill: Str = "") {
  if not tab.is_visible("Line {number}") { tab.click("Add a line") }
  tab.type("Line {number}", label)
  if not bill.is_empty() { tab.type("Bill for line {number}", bill) }
}

pub fn name_line(tab: BrowserTab, number: Int, name: Str, kind: Str, bill: Str = "") {
  pick_line(tab, number, "Something new")
  tab.type("Name of line {number}", name)
  tab.type("Kind of line {number}", kind)
  if not bill.is_empty() { tab.type("Bill for line {number}", bill) }
}

// The kind is left as it is if that's "".
pub fn correct_line(tab: BrowserTab, was: Str, name: Str, kind: Str = "") {
  tab.click("Correct this line: {was}")
  tab.type("Name", name)
  if not kind.is_empty() { tab.type("Kind", kind) }
  tab.click("Save the correction")
}

pub fn begin_three_lines(tab: BrowserTab) {
  begin_story(tab, "Parking")
  for i, (name, bill) in [("the permit", "180"), ("the visitor pass", "25"), ("the garage", "90")] {
    name_line(tab, i + 1, name, "A cost of having the car", bill)
  }
}

pub fn lines_on(tab: BrowserTab) -> List<Text> {
  List
    .filled_by(tab.count(css(".card.line")), i => i + 1)
    .map(number => "{tab.value("Name of line {number}")} {tab.value("Bill for line {number}")}")
}
