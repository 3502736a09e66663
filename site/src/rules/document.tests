import ./agreement
import ./by_hand { numbers_in }
import ./custom { CustomStory, story_with }
import ./example { example_form }
import ./form { as_their_own, blank_form_for, form_with, ready_form, with_sample_items }
import ./items { Item, form_items, payout, permit_renewal, tolls }
import ./neighbors { Neighbors }
import ./stories { Situation, cast }
import ./terms { Addition, Term, Writing, answer }
import ./trial { Step, after, finished, run }

test "a draft says what's still open, and has nowhere to sign" {
  form = form_with([:damage_equally, :moving_stops])
  text = draw_up(form, run(form)).as_text()
  expect text.starts_with("""
    Shared Car Agreement (draft, not for signing)

    Between Ana, Ben, Cleo and Dev, about our car: Blue Fit.

    Ana put in $8,000.00 and expects to drive 100 miles a month.
    """)
  expect text.contains("DAMAGE\n1. We split the repair or deductible for damage equally,")
  expect text.contains("The key is in the lake. Replacement key, $329.00: no term settles this.")
  expect text.contains(
    "- Draining the tank, $640.10: Ana pays $160.03, Ben pays $160.03, Cleo pays $160.02 and Dev pays $160.02. (term 1)"
  )
  expect not text.contains("SIGNED") and not text.contains("FUEL")
}

test "a finished agreement has a line for each neighbor, and an example for each story" {
  form = finished(example_form())
  document = draw_up(form, run(form))
  expect document.signers == ["Ana", "Ben", "Cleo", "Dev"]
  expect document.unsettled.is_empty() and document.examples.size == 15
  expect document.as_text().contains("SIGNED\n\nAna: ____")
}

test "the sections hold every clause once, in order" (steps: List<Step>) {
  form = after(steps)
  expect draw_up(form, run(form)).sections.flat_map(section => section.clauses) == clauses(form)
}

test "the note on the examples gives the printed number of every written term, and no other" (
  topics: List<Topic>,
  is_finished: Bool,
) {
  var form = if is_finished { finished(example_form()) } else { example_form() }
  for i, topic in topics {
    form.adopt(:writing(Writing { topic, words: "Our own rule {i}." }))
  }

  lines = draw_up(form, run(form)).as_text().lines()
  written =
    lines.filter(line => line.contains("Our own rule")).filter_map(line => line.cut('.').0.to_int())
  note = lines[(lines.find("WORKED EXAMPLES") else panic("some stories are settled")) + 1]
  expect written.size == topics.size and numbers_in(note) == written
  expect note.contains("leave out") != topics.is_empty()
}

test "the text file has each part of the document once, and not a word besides" {
  form = form_with([:fuel_driver, :guest_costs_equally])
  step = agreement.Step { heading: "Fuel, $5.00", outcome: "Ana pays $5.00.", citation: "term 1" }
  document = Document {
    stamp: none,
    opening: "Between Ana and Ben.",
    owners: ["Ana put in $1.00.", "Ben put in $2.00."],
    sections: by_topic(clauses(form)),
    untried: [],
    unsettled: [],
    examples: [Example { title: "A trip", story: "Ana drives.", steps: [step, step] }],
    signers: ["Ana", "Ben"],
  }

  expect document.as_text() == """
    Shared Car Agreement

    Between Ana and Ben.

    Ana put in $1.00.
    Ben put in $2.00.

    FUEL
    1. Whoever drives, owner or guest, pays for the fuel that they use.

    GUEST DRIVERS
    2. We split a guest's fuel, tickets, cleaning and damage equally.

    SIGNED

    Ana: ____________________  Date: __________

    Ben: ____________________  Date: __________

    WORKED EXAMPLES
    {document.about_examples()}

    A trip
    Ana drives.
    - Fuel, $5.00: Ana pays $5.00. (term 1)
    - Fuel, $5.00: Ana pays $5.00. (term 1)

    """
}

test "the text of a finished example still says that it isn't for signing" {
  form = finished(example_form())
  expect draw_up(form, run(form)).as_text().lines()[0]
    == "Shared Car Agreement (example, not for signing)"
  expect draw_up(as_their_own(form), run(form)).as_text().lines()[0] == "Shared Car Agreement"
}

test "what's open in a kept version is counted and listed beside its story, and stops the signing" {
  // These two agree until someone has moved away, whom only one of them leaves out.
  var form = ready_form()
  form.adopt(:addition(Addition { item: :scratch, party: :split(:equally, :stayers) }))
  form.keep(Situation { ..cast(:scratch, 0, 3), is_what_if: true })
  trial = run(form)
  expect (trial.gaps(), trial.contradictions()) == (0, 2)
  expect draw_up(form, trial).signers.is_empty()
  expect draw_up(form, trial).unsettled == [
    "A scratch that nobody made. Unexplained scratch, $430.01: our terms disagree.",
    "A scratch that nobody made (our version). Unexplained scratch, $430.01: our terms disagree.",
  ]

  form.withdraw(answer(:moving_pays))
  expect run(form).gaps() == run(form).stories.sum(outcome => outcome.gaps()) + 1
}

// A file can have terms, choices and situations that no screen offers.
test "any form that a file could hold can be tried and drawn up" (
  neighbors: Neighbors,
  terms: List<Term>,
  what_ifs: List<Situation>,
  stories: List<CustomStory>,
) {
  var form = blank_form_for(neighbors)
  for story in stories { form.put_story(story) }
  for term in terms { form.adopt(term) }
  for situation in what_ifs { form.keep(situation) }
  for item in form_items {
    rivals = form.terms.all.filter(term => term.speaks_to(item))
    if rivals.size >= 2 { form.rule(item, rivals[1], rivals[..1]) }
  }

  expect draw_up(form, run(form)).as_text().starts_with(title)
}

test "terms for lines that we named go in a last section, so the others keep their numbers" {
  var form = with_sample_items(form_with([:fuel_driver]))
  form.adopt(:addition(Addition { item: tolls, party: :driver }))
  form.adopt(:addition(Addition { item: permit_renewal, party: :named(1) }))
  form.adopt(:addition(Addition { item: payout, party: :split(:equally, :everyone) }))
  form.adopt(:writing(Writing { topic: :leaving, words: "We'll miss them." }))
  expect draw_up(form, run(form)).as_text().contains("""
    FUEL
    1. Whoever drives, owner or guest, pays for the fuel that they use.

    LEAVING
    2. We'll miss them.

    OUR OWN COSTS AND DUTIES
    3. Whoever was driving pays for tolls.
    4. Ben is responsible for renewing the permit.
    5. All owners, even one who has moved away, split the insurer's payout equally.

    NOT YET AGREED
    """)
}

test "our situations are listed while they're open, and then are the last examples, in the order made" {
  var form = ready_form()
  form.put_story(CustomStory { ..story_with([tolls], number: 2), title: "Which bridge?" })
  form.put_story(story_with([:insurance], bill: 18))
  form.keep(cast(:lost_key, 1, none).with_figure(0, 5))
  draft = draw_up(form, run(form))
  expect draft.unsettled == ["Which bridge? Tolls, $100.00: no term settles this."]
  expect draft.signers.is_empty()

  form.adopt(:addition(Addition { item: tolls, party: :driver }))
  expect draw_up(form, run(form)).as_text().ends_with("""
    - Replacement key, $5.00: Ben pays $5.00. (term 14)

    Which bridge?
    Ana had the car.
    - Tolls, $100.00: Ana pays $100.00. (term 22)

    Our story 1
    - Insurance premium, $18.00: Ana pays $6.00, Ben pays $4.50, Cleo pays $4.50 and Dev pays $3.00. (terms 1 and 2)

    """)
}
