// The last step: the agreement, to read, print and sign.
import browser
import icons { Icon }
import widgets/toasts
import ../draft
import ../rules/agreement { Example, unanswered_essentials }
import ../rules/document { Document, Section, draw_up, title }
import ../rules/wording { cited }
import ./frame { Frame }
import ./links { QuestionLink }

pub view AgreementScreen() at "/agreement" in Frame {
  live document = draw_up(draft.form, draft.results)

  <title>{title}</title>
  <main class="flow">
    <div class="row controls">
      <Readiness document={@document}/>
      <button class="ghost end" on.click={copy_text(@document.as_text())}>
        <Icon name={icons.copy_icon}/>"Copy"
      </button>
      <button
        class="ghost"
        on.click={Files.download(File([@document.as_text()], "shared-car-agreement.txt"))}
      >
        <Icon name={icons.download}/>
        "Download"
      </button>
      <button class="primary" on.click={Window.print()}><Icon name={icons.printer}/>"Print"</button>
    </div>
    <Paper document={@document}/>
  </main>
}

action copy_text(text: Text) {
  skip if running

  toasts.show(
    if await Clipboard.write(text) {
      "Copied the agreement."
    } else {
      "This browser wouldn't copy it. Download it instead."
    }
  )
}

view Readiness(document: Document) {
  live unanswered = unanswered_essentials(draft.form)

  <p role="status">
    if not draft.results.is_settled() {
      "You can sign once you've " <a href="/situations">"settled what's open"</a> "."
    } else if not draft.form.neighbors.can_be_told_apart() {
      "You can sign once " <a href="/neighbors">"each of you has a different name"</a> "."
    } else if not document.is_draft() {
      <strong class="success">
        if draft.form.is_example {
          "If this were your own, it would be ready to sign."
        } else {
          "Ready to sign."
        }
      </strong>
      if not document.untried.is_empty() {
        " Check {cited(document.untried)} against the rest yourselves, since the form can't read what you wrote."
      }
    }
    if not @unanswered.is_empty() {
      " Before you sign, you need to answer:"
      for question in @unanswered { " " <QuestionLink question={question} from={none}/> }
    }
  </p>
}

view Paper(document: Document) {
  <article class="paper">
    if document.stamp is some(stamp) { <p class="stamp">{stamp}</p> }
    <h1>{title}</h1>
    <p class="opening">{document.opening}</p>
    <ul class="owners">
      for i, line in document.owners key i { <li>{line}</li> }
    </ul>
    if document.sections.is_empty() {
      <p class="muted">"There are no terms yet. Each answer that you pick adds one."</p>
    }
    for section in document.sections key section.title() { <Clauses section={section}/> }
    if not document.unsettled.is_empty() {
      <h2>"Not yet agreed"</h2>
      <ul class="unsettled">
        for i, point in document.unsettled key i { <li>{point}</li> }
      </ul>
    }
    if not document.is_draft() { <Signatures names={document.signers}/> }
    if not document.examples.is_empty() {
      <h2 class="appendix">"Worked examples"</h2>
      <p class="muted">{document.about_examples()}</p>
      for i, example in document.examples key i { <WorkedExample example={example}/> }
    }
  </article>
}

view Clauses(section: Section) {
  <h2>{section.title()}</h2>
  <ol class="clauses">
    for clause in section.clauses {
      <li><b>"{clause.number}. "</b><span>{clause.words}</span></li>
    }
  </ol>
}

view Signatures(names: [Text]) {
  <div class="signing">
    <h2>"Signed"</h2>
    <div class="signatures">
      for i, name in names key i { <p><b>{name}</b><small>"Date"</small></p> }
    </div>
  </div>
}

view WorkedExample(example: Example) {
  <div class="example">
    <h3>{example.title}</h3>
    <p>{example.story}</p>
    <ul>
      for i, step in example.steps key i {
        <li><b>"{step.heading}: "</b>"{step.outcome} "<small>"({step.citation})"</small></li>
      }
    </ul>
  </div>
}
