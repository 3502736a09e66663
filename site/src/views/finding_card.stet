// One cost or duty in a situation: how it's settled, or what would settle it.
import ../draft
import ../rules/agreement { Source }
import ../rules/finding { Finding, Offer }
import ../rules/items { Item }
import ../rules/money { dollars }
import ../rules/reading { Assignment, Need }
import ../rules/stories { Story }
import ../rules/terms { Term }
import ../rules/wording { sentence }
import ./add_term { AddTermButton, TermControls }
import ./correct_line { CorrectLineButton }
import ./links { QuestionLink, finding_id, own_terms_address }
import ./shares { Assigned }
import ./status { Badge, status_of }

pub view FindingCard(finding: Finding, from: Story?) {
  item = finding.line.item
  status = status_of(finding.verdict)

  <article id={finding_id(item)} class="card finding is-{status.name}" tabindex="-1">
    <header class="row">
      <h2>{item.capitalized_label()}</h2>
      if finding.bill is some(bill) { <span class="bill">{dollars(bill)}</span> }
      <span class="end"><Badge status={status}/></span>
    </header>
    <CauseNotes finding={finding}/>
    match finding.verdict {
      :settled(assignment) => <Settled finding={finding} assignment={assignment} from={from}/>
      :contradiction => <Contradiction finding={finding} from={from}/>
      :gap if finding.standing().is_empty() => <Uncovered finding={finding} from={from}/>
      :gap => <Incomplete finding={finding} from={from}/>
    }
    if item is :custom(_) and finding.offers.first()?.term is :addition(addition) {
      <TermControls addition={addition}/>
    }
    if item is :custom(custom) { <CorrectLineButton line={custom}/> }
    <SetAside finding={finding} from={from}/>
  </article>
}

view CauseNotes(finding: Finding) {
  if finding.causes.follows_a_guests_dent {
    <p class="cause">
      "This situation has “{Item.guest_dent.label()}”, so the guest counts as the driver for this."
    </p>
  }
  if finding.causes.mistake is some(mistake) {
    <p class="cause">
      "This situation has “{mistake.label()}”, so this counts as caused by a driver's mistake."
    </p>
  }
}

view Settled(finding: Finding, assignment: Assignment, from: Story?) {
  <Assigned assignment={assignment} neighbors={draft.form.neighbors}/>
  for i, offer in finding.standing() key i { <Quote term={offer.term} from={from}/> }
  <Supporting finding={finding} from={from}/>
}

view Contradiction(finding: Finding, from: Story?) {
  <p>
    "Your answers assign this differently, so you have to choose. The one that you pick becomes the rule for {finding.line.item.phrase()}, and the rest still apply to everything else."
  </p>
  for change in finding.hidden_differences() {
    <p class="luck">
      if finding.standing().size == 2 { "These" } else { "Some of these" }
      " come to the same amounts here, but they would differ with {change.phrase}."
    </p>
  }
  <div class="offers">
    // A choice may bring up another cast's, which mustn't get the rest of a double click.
    for i, offer in finding.standing() key (i, finding.standing().size) {
      <div class="offer">
        <Quote term={offer.term} from={from}/>
        match offer.reading {
          :assigns(assignment, _) => <Assigned
            assignment={assignment}
            neighbors={draft.form.neighbors}
          />
          :needs(need) => <Needed need={need} from={from}/>
        }
        <button
          aria-label="Use this one: {sentence(offer.term, draft.form.neighbors)}"
          on.click={choose(finding, offer)}
        >
          "Use this one"
        </button>
      </div>
    }
  </div>
  <Supporting finding={finding} from={from}/>
}

fn choose(finding: Finding, offer: Offer) {
  (item, winner, losers) = (finding.line.item, copy offer.term, finding.losers_to(offer))
  draft.change(form => form.rule(item, winner, losers))
  Window.focus(finding_id(item))
}

view Uncovered(finding: Finding, from: Story?) {
  item = finding.line.item

  <p>
    match item.kind() {
      :cost => "Nobody has agreed to pay this."
      :income => "You haven't agreed who gets this."
      :duty => "Nobody has agreed to do this."
    }
    if item is :custom(_) { " No answer covers a line that you named." }
  </p>
  for question in finding.questions {
    <div class="quote">
      <QuestionLink question={question} from={from}/>
      if draft.form.terms.answer_to(question) is some(answer) {
        <q>{sentence(:answer(answer), draft.form.neighbors)}</q>
        <span>"That doesn't cover it."</span>
      } else {
        <span>"Not answered yet."</span>
      }
    </div>
  }
  if draft.form.terms.all.any(term => term.leaves_out(finding.causes)) {
    <p class="needed">
      "That answer leaves out a driver's mistake. You can change the answer, or change this situation and name a line of your own in place of this one."
    </p>
  }

  // If there's an added term already, it's been set aside, and adding it again would do nothing.
  if finding.offers.is_empty() { <div><AddTermButton item={item}/></div> }
}

view Incomplete(finding: Finding, from: Story?) {
  <p>"You have a term for this, but it doesn't go far enough for this situation."</p>
  for i, offer in finding.standing() key i {
    <Quote term={offer.term} from={from}/>
    if offer.reading is :needs(need) { <Needed need={need} from={from}/> }
  }
  <Supporting finding={finding} from={from}/>
}

view Needed(need: Need, from: Story?) {
  <div class="needed">
    match need {
      :answers(questions) => {
        "To work that out, you need to answer:"
        for question in questions { <QuestionLink question={question} from={from}/> }
      }
      :figures(basis) => {
        "To work that out, each of you needs a figure, and those who share it can't all have zero:"
        <a href="/neighbors">
          if basis == :by_miles { "Miles a month" } else { "Money put in" }
        </a>
      }
    }
  </div>
}

// The answers that don't assign the line themselves, but shape those that do.
view Supporting(finding: Finding, from: Story?) {
  for question in finding.questions {
    term = Term.answer(draft.form.terms.answer_to(question) else continue)
    if not finding.offers.any(offer => offer.term == term) { <Quote term={term} from={from}/> }
  }
}

view SetAside(finding: Finding, from: Story?) {
  item = finding.line.item
  overruled = finding.offers.filter(offer => offer.is_overruled)

  if overruled.is_empty() { return }

  <div class="set-aside">
    <p>
      "For {item.phrase()}, you chose to set this aside. "
      <button
        class="link"
        aria-label="Reopen the choice about {item.phrase()}"
        on.click={draft.change(form => form.reopen(item))}
      >
        "Reopen the choice"
      </button>
    </p>
    for i, offer in overruled key i { <Quote term={offer.term} from={from}/> }
  </div>
}

view Quote(term: Term, from: Story?) {
  <div class="quote">
    if term.question() is some(question) {
      <QuestionLink question={question} from={from}/>
    } else if Source.term(term).topic() is some(topic) {
      <a href={own_terms_address(topic)}>"A term that you added"</a>
    } else {
      <span>"A term that you added"</span>
    }
    <q>{sentence(term, draft.form.neighbors)}</q>
  </div>
}
