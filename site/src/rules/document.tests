import ./example { example_form }
import ./form { form_with }
import ./trial { Step, after, finished, run }

test "a draft says what's still open, and has nowhere to sign" {
  form = form_with([:damage_equally])
  text = draw_up(form, run(form)).as_text()
  expect text.starts_with("""
    Shared Car Agreement (draft, not for signing)

    Between Ana, Ben, Cleo and Dev, about our car: Blue Fit.

    Ana put in $8,000.00 and expects to drive 100 miles a month.
    """)
  expect text.contains("DAMAGE\n1. We split the repair or deductible for damage equally,")
  expect text.contains("The key is in the lake. Replacement key, $329.00: no term settles this.")
  expect text.contains(
    "- Draining the tank, $640.10: Ana pays $160.03, Ben pays $160.03, Cleo pays $160.02 and Dev pays $160.02. (term 1)"
  )
  expect not text.contains("SIGNED") and not text.contains("FUEL")
}

test "a finished agreement has a line for each neighbor, and an example for each story" {
  form = finished(example_form())
  document = draw_up(form, run(form))
  expect document.signers == ["Ana", "Ben", "Cleo", "Dev"]
  expect document.unsettled.is_empty() and document.examples.size == 15
  expect document.as_text().contains("SIGNED\n\nAna: ____")
}

test "the sections hold every clause once, in order" (steps: List<Step>) {
  form = after(steps)
  expect draw_up(form, run(form)).sections.flat_map(section => section.clauses) == clauses(form)
}
