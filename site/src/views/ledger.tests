import test_tabs { css, open_tab }
import ../helpers { open_with }
import ../rules/example { example_form }
import ../rules/form { form_with, ready_form }
import ../rules/neighbors { Details }
import ../rules/stories { cast }
import ../rules/terms { answer }

with test_tabs

test "the table has each payer's share of each settled bill" {
  tab = open_with(example_form(), "/situations?show=bills")
  expect tab.texts(css("thead th"))
    == ["What", "Ana", "Ben", "Cleo", "Dev", "A guest", "Whole bill"]
  expect tab.texts(css("tbody tr:has(small)"))[0].contains("Insurance premium")
  cells = tab.texts(css("tbody tr:has(small) > *"))
  expect cells[1..7] == ["$495.71", "$371.79", "$371.79", "$247.86", "–", "$1,487.15"]
  expect cells[15..21] == ["–", "$58.37", "–", "–", "–", "$58.37"]
}

test "the table has kept versions too, and marks money that's received" {
  var form = form_with([:sale_by_money])
  form.keep(cast(:sale, 0, none).with_figure(0, 100))
  tab = open_with(form, "/situations?show=bills")
  expect tab.texts(css("tbody tr:has(small) > *")) == [
    "Sale price (received) Selling the car",
    "$3,200.00",
    "$2,400.00",
    "$1,600.00",
    "$800.00",
    "–",
    "$8,000.00",
    "Sale price (received) Selling the car (our version)",
    "$40.00",
    "$30.00",
    "$20.00",
    "$10.00",
    "–",
    "$100.00",
  ]
}

test "a bill that's shared out after a move says who has moved, until its story is settled" {
  var form = example_form()
  form.adopt(answer(:moving_stops))
  tab = open_with(form, "/situations?show=bills")
  expect tab.texts(css("tbody tr:has(small) > *"))[..3]
    == ["Insurance premium The yearly bills arrive, with Ben moved away", "$660.95", "–"]

  form.adopt(answer(:handover_turns))
  expect open_with(form, "/situations?show=bills").texts(css("tbody tr:has(small) > *"))[..3]
    == ["Insurance premium The yearly bills arrive", "$495.71", "$371.79"]
}

// The last heading has no name, and its button for sorting always reaches past its edge.
const headings = "thead th:not(:last-child)"

test "long names show whole, on a desk and on a phone" {
  names: List<Text> = ["Christopher Anderson", "Benedict Maximilian Featherstonehaugh Jr"]
  var form = ready_form()
  for seat, name in names { form.change_neighbor(seat, details => details.name = name) }
  tab = open_with(form, "/situations?show=bills")
  expect tab.texts(css("thead th"))[1..3] == names
  expect not tab.overflows_horizontally(css(headings))

  // On a phone each bill is a card, with a name beside each share.
  tab.resize(390, 740)
  for name in names {
    expect not tab.overflows_horizontally(css("td[data-label='{name}']"))
  }
}

test "no cell cuts off a name, however wide its letters and whatever the window" {
  set_time_limit(120s)
  var form = example_form()
  for _ in 0..2 { form.add_neighbor() }
  for seat, name in [
    "W".repeat(40),
    "M".repeat(40),
    "車".repeat(40),
    "🚗".repeat(40),
    "Wm. ".repeat(10),
    "Al",
  ] {
    form.change_neighbor(seat, details => details = Details {
      name,
      paid_in: 4500,
      monthly_miles: 100,
    })
  }

  tab = open_with(form, "/situations?show=bills")
  expect tab.has_text(css("tbody"), "with {"M".repeat(40)} moved away")
  for width in [1920, 1280, 1024, 800, 660, 600, 390, 321] {
    tab.resize(width, 740)
    expect (width, tab.overflows_horizontally(css("{headings}, tbody *"))) == (width, false)
  }
}

test "a blank form has no settled bills" {
  tab = open_tab("/situations")
  tab.click("Settled bills")
  expect tab.is_visible("No bill is settled yet.")
}
