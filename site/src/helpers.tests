// What the page tests share. Forms to start from are in rules/form.tests, and files that an earlier
// page wrote are in golden/.
import json
import test_tabs { BrowserTab, css, open_tab }
import ./rules/form { Form }
import ./rules/options { Option }

// Opens the page with a form already saved in the browser.
pub fn open_with(form: Form, address: Str, browser: Str = "tab") -> BrowserTab {
  tab = open_tab(address, browser: browser)
  tab.store(:unsent, "shared-car", json.encode(form))
  tab.reload()
  tab
}

pub fn saved_form(tab: BrowserTab) -> Form {
  json.try_decode<Form>(tab.stored(:unsent, "shared-car") else "") else panic("a form is saved")
}

pub fn open_file(tab: BrowserTab, text: Str) {
  tab.add_file("saved.json", "application/json", text.bytes)
  tab.click("Share")
  tab.type(css("input[type=file]"), "saved.json")
}

// This leaves the Share dialog open.
pub fn copy_link(tab: BrowserTab) -> Text {
  tab.click("Share")
  tab.click("Copy a link")
  (_, some(code)) = (tab.copied() else "").cut_text("/shared#") else panic("a link was copied")
  "/shared#{code}"
}

// The tab after a reload, and two other browsers that have opened its link and its file.
pub fn reopened_every_way(tab: BrowserTab) -> List<BrowserTab> {
  tab.reload()
  link = copy_link(tab)
  tab.click("Save a file")
  tab.click("Close")

  by_link = open_tab(link, browser: "phone")
  by_link.click("Open it")
  by_file = open_tab("/", browser: "laptop")
  open_file(by_file, last_download(tab))
  [tab, by_link, by_file]
}

fn last_download(tab: BrowserTab) -> Text {
  tab.downloads().last()?.text() else panic("it was downloaded")
}

// This reloads the page, which forgets what to undo.
pub fn pick_answer(tab: BrowserTab, option: Option) {
  tab.visit("/questions?topic={option.question.topic.name}")
  tab.click(css("[data-choice={option.name}]"))
}

pub fn add_term(tab: BrowserTab, name: Str, sentence: Str, of_sentences: Int) {
  tab.click("Add a term for {name}")
  expect tab.count(css("dialog input")) == of_sentences
  tab.click(sentence)
  tab.click("Add this term")
}

pub fn shares_on(tab: BrowserTab) -> List<Text> { tab.texts(css(".shares li:not(.sum)")) }

pub fn refusals_on(tab: BrowserTab) -> List<Text> { tab.texts(css("form [role=alert]")) }

// These go by the bar of steps, since a visit would reload the page and forget what to undo.
pub fn expect_standing(tab: BrowserTab, situations: Int, terms: Int, is_ready: Bool) {
  tab.click(css("nav a[href='/situations']"))
  expect tab.count(css(".situation")) == situations
  tab.click("Agreement")
  expect tab.count(css(".clauses li")) == terms
  expect tab.is_visible("Ready to sign.") == is_ready
  expect tab.count(css(".signatures")) == if is_ready { 1 } else { 0 }
}

pub fn agreement_text(tab: BrowserTab) -> Text {
  tab.click("Agreement")
  tab.click("Download")
  last_download(tab)
}

pub fn open_story(tab: BrowserTab, title: Str) {
  tab.click(css("nav a[href='/situations']"))
  tab.click(title)
}

// These fill in a situation of the neighbors' own. A job's bill is "".
pub fn begin_story(tab: BrowserTab, title: Str) {
  tab.click(css("nav a[href='/situations']"))
  tab.click("Add a situation of your own")
  tab.type("Title", title)
}

pub fn pick_line(tab: BrowserTab, number: Int, label: Str, bill: Str = "") {
  if not tab.is_visible("Line {number}") { tab.click("Add a line") }
  tab.type("Line {number}", label)
  if not bill.is_empty() { tab.type("Bill for line {number}", bill) }
}

pub fn name_line(tab: BrowserTab, number: Int, name: Str, kind: Str, bill: Str = "") {
  pick_line(tab, number, "Something new")
  tab.type("Name of line {number}", name)
  tab.type("Kind of line {number}", kind)
  if not bill.is_empty() { tab.type("Bill for line {number}", bill) }
}

// The kind is left as it is if that's "".
pub fn correct_line(tab: BrowserTab, was: Str, name: Str, kind: Str = "") {
  tab.click("Correct this line: {was}")
  tab.type("Name", name)
  if not kind.is_empty() { tab.type("Kind", kind) }
  tab.click("Save the correction")
}

pub fn begin_three_lines(tab: BrowserTab) {
  begin_story(tab, "Parking")
  for i, (name, bill) in [("the permit", "180"), ("the visitor pass", "25"), ("the garage", "90")] {
    name_line(tab, i + 1, name, "A cost of having the car", bill)
  }
}

pub fn lines_on(tab: BrowserTab) -> List<Text> {
  List
    .filled_by(tab.count(css(".card.line")), i => i + 1)
    .map(number => "{tab.value("Name of line {number}")} {tab.value("Bill for line {number}")}")
}
