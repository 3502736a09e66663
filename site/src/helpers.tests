import json
import test_tabs { BrowserTab, open_tab }
import ./rules/form { Form }

// Opens the page with a form already saved in the browser.
pub fn open_with(form: Form, address: Str) -> BrowserTab {
  tab = open_tab(address)
  tab.store(:unsent, "shared-car", json.encode(form))
  tab.reload()
  tab
}

pub fn saved_form(tab: BrowserTab) -> Form {
  json.try_decode<Form>(tab.stored(:unsent, "shared-car") else "") else panic("a form is saved")
}
