// Runs every situation through the neighbors' terms.
import ./causes { causes_of }
import ./finding { Finding, examine }
import ./form { Form }
import ./reading { Case }
import ./stories { Situation, Story, casts, form_stories }
import ./terms { Term }

pub type Outcome { pub readonly situation: Situation, pub readonly findings: List<Finding> }

pub fn try_out(form: Form, situation: Situation) -> Outcome {
  claim result.situation == situation
  claim result.findings == situation.lines.map(line => examine(Case { form, situation, line }))
  claim result.hears_every_term(form)

  Outcome {
    situation,
    findings: situation.lines.map(line => examine(Case { form, situation, line })),
  }
}

pub fn Outcome.gaps(self) -> Int { @findings.count(finding => finding.verdict == :gap) }

pub fn Outcome.contradictions(self) -> Int {
  @findings.count(finding => finding.verdict == :contradiction)
}

pub fn Outcome.open_points(self) -> Int { @findings.count(finding => not finding.is_settled()) }

fn Outcome.questions_raised(self) -> Int { @findings.sum(finding => finding.questions.size) }

pub fn Outcome.is_settled(self) -> Bool {
  claim result == not @findings.any(finding => finding.verdict is :gap | :contradiction)

  @findings.all(finding => finding.is_settled())
}

pub spec fn Outcome.hears(self, term: Term) -> Bool {
  @findings.any(finding => finding.offers.any(offer => offer.term == term))
}

// Whether each term that speaks to a line is heard, unless it leaves that line out in this
// situation.
pub spec fn Outcome.hears_every_term(self, form: Form) -> Bool {
  every term in form.terms.all {
    if @situation.lines.any(
      line => term.speaks_to(line.item)
        and not term.leaves_out(causes_of(line.item, @situation.lines))
    ) {
      @hears(term)
    }
  }
}

// A move is added only to show what nothing else would, so a settled story never has one.
pub spec fn Outcome.adds_no_needless_move(self, form: Form) -> Bool {
  if @situation.has_added_move() {
    not @is_settled() and every situation in casts(@situation.story, form.neighbors) {
      situation.has_added_move() or try_out(form, situation).is_settled()
    }
  }
}

// Some problems appear only when it's a certain neighbor who drives or moves, such as the one who
// does the paperwork. So a story is tried with every cast, and the one that goes worst is kept.
fn hardest(form: Form, story: Story) -> Outcome {
  claim if result.is_settled() {
    every situation: Situation {
      if situation.story == story and situation.could_befall(form.neighbors) {
        try_out(form, situation).is_settled()
      }
    }
  }

  claim result.situation.story == story and casts(story, form.neighbors).has(result.situation)
  claim result == try_out(form, result.situation)
  claim result.adds_no_needless_move(form)
  claim result.hears_every_term(form)

  all_casts = casts(story, form.neighbors)
  as_it_stands = worst_of(form, all_casts.filter(situation => not situation.has_added_move()))
  if not as_it_stands.is_settled() or story.needs_mover() { return as_it_stands }
  after_a_move = worst_of(form, all_casts.filter(situation => situation.has_added_move()))
  if after_a_move.is_settled() { as_it_stands } else { after_a_move }
}

fn hardest_of_each(form: Form, stories: [Story]) -> List<Outcome> {
  claim if result.all(outcome => outcome.is_settled()) {
    every situation: Situation {
      if stories.has(situation.story) and situation.could_befall(form.neighbors) {
        try_out(form, situation).is_settled()
      }
    }
  }

  claim result.map(outcome => outcome.situation.story) == stories
  claim every outcome in result { outcome.hears_every_term(form) }
  claim every outcome in result { outcome == try_out(form, outcome.situation) }
  claim every outcome in result { outcome.adds_no_needless_move(form) }

  stories.map(story => hardest(form, story))
}

// A tie goes to the one that raises the most questions, so that a cast stays once its gap is
// closed.
fn worst_of(form: Form, situations: [Situation]) -> Outcome {
  claim if result.is_settled() {
    every situation in situations { try_out(form, situation).is_settled() }
  }

  claim situations.has(result.situation) and result == try_out(form, result.situation)
  claim result.hears_every_term(form)

  outcomes = situations.map(situation => try_out(form, situation))
  worst = outcomes.min_by(outcome => (-outcome.open_points(), -outcome.questions_raised()))
    else panic("every story has a cast")

  // If the worst has nothing open, neither has any other.
  prove every outcome in outcomes { outcome.open_points() <= worst.open_points() }
  prove if worst.is_settled() { outcomes.all(outcome => outcome.is_settled()) }
  worst
}

// `stories` has an outcome for each of the form's stories in order, `what_ifs` for each version
// that it keeps, and `customs` for each story that the neighbors made up.
pub type Trial {
  pub readonly stories: List<Outcome>,
  pub readonly what_ifs: List<Outcome>,
  pub readonly customs: List<Outcome>,
}

pub fn run(form: Form) -> Trial {
  // Nothing counts as settled while a story is open, whoever has the car and whoever has moved
  // away, or while a kept situation is.
  claim if result.is_settled() {
    every situation: Situation {
      if situation.story is not :custom(_) and situation.could_befall(form.neighbors) {
        try_out(form, situation).is_settled()
      }
    }
  }

  // That goes for the neighbors' own stories too.
  claim if result.is_settled() {
    every situation: Situation {
      if situation.story is :custom(custom)
          and form.custom_stories.has(custom)
          and situation.could_befall(form.neighbors) {
        try_out(form, situation).is_settled()
      }
    }
  }

  claim if result.is_settled() {
    every situation in form.what_ifs { try_out(form, situation).is_settled() }
  }

  // What's shown is a true run of each story and each kept situation, so no problem is made up.
  claim result.stories.map(outcome => outcome.situation.story) == form_stories
  claim result.what_ifs.map(outcome => outcome.situation) == form.what_ifs
  claim result.customs.map(outcome => outcome.situation.story)
    == form.custom_stories.map(custom => Story.custom(custom))
  claim every outcome in result.outcomes() { outcome == try_out(form, outcome.situation) }
  claim every outcome in result.stories { outcome.adds_no_needless_move(form) }
  claim every outcome in result.customs { outcome.adds_no_needless_move(form) }

  // Every term for a line that the neighbors named is tried in one of their stories.
  claim every term in form.terms.all {
    if term is :addition(addition) and addition.item is :custom(_) {
      result.customs.any(outcome => outcome.hears(term))
    }
  }

  Trial {
    stories: hardest_of_each(form, form_stories),
    what_ifs: form.what_ifs.map(situation => try_out(form, situation)),
    customs: hardest_of_each(form, form.custom_stories.map(custom => Story.custom(custom))),
  }
}

pub fn Trial.outcomes(self) -> List<Outcome> { @stories + @what_ifs + @customs }

pub fn Trial.of_story(self, story: Story) -> read Outcome {
  @stories[form_stories.find(story) else panic("it's one of the form's stories")]
}

pub fn Trial.is_settled(self) -> Bool {
  claim result == every outcome in @stories + @what_ifs + @customs {
    not outcome.findings.any(finding => finding.verdict is :gap | :contradiction)
  }

  @stories.all(outcome => outcome.is_settled())
    and @what_ifs.all(outcome => outcome.is_settled())
    and @customs.all(outcome => outcome.is_settled())
}

pub fn Trial.gaps(self) -> Int { @outcomes().sum(outcome => outcome.gaps()) }

pub fn Trial.contradictions(self) -> Int { @outcomes().sum(outcome => outcome.contradictions()) }

pub fn Trial.settled_count(self) -> Int { @outcomes().count(outcome => outcome.is_settled()) }
