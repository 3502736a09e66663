// The terms in a topic that don't come from its questions, and a place to write another.
import icons { Icon }
import storage
import unicode
import ../draft
import ../rules/agreement { Clause, Source, clauses }
import ../rules/questions { Topic }
import ../rules/terms { Words, Writing }
import ../rules/wording { sentence }
import ./links { own_terms_id }

// Even at four bytes to a character, this many fit in `Words`.
const max_characters = 500

// What's been typed under each topic and not yet added. It's no part of the form, so it isn't
// shared.
live unfinished = storage.slot("unfinished-terms", Map<Topic, Text>(), area: :unsent)

fn set_unfinished(topic: Topic, words: Str) { @unfinished.change(all => all[topic] = words) }

pub view OwnTerms(topic: Topic) {
  live typed: Text = @unfinished.value.get(topic) else ""
  live length = unicode.trim(@typed).char_count()
  live own = clauses(draft.form)
    .filter(clause => clause.source.topic() == topic and clause.source is not :term(:answer(_)))

  fn add() {
    words = Words.of(unicode.trim(@typed)) else return
    writing = Writing { topic, words }
    draft.change(form => form.adopt(:writing(writing)))
    set_unfinished(topic, "")
  }

  <div id={own_terms_id} class="own-terms">
    <h2>"Anything else?"</h2>
    if not @own.is_empty() {
      <ul class="list" tabindex="-1">
        // By its number alone, the next term would inherit the button, and the rest of a double
        // click.
        for clause in @own key (clause.number, clause.source) { <OwnTerm clause={clause}/> }
      </ul>
    }
    <form on.submit={add()}>
      <label>
        "A term in your own words"
        <textarea
          aria-label="A term in your own words"
          value={@typed}
          on.input={set_unfinished(topic, value)}
        ></textarea>
        <small>
          "It goes into the agreement as you write it. The form can't read it, so it isn't tested and doesn't close a gap."
        </small>
      </label>
      if @length > max_characters {
        <small class="danger" role="alert">
          "A term can have up to {max_characters} characters, and this has {@length.with_commas()}."
        </small>
      }
      <div>
        <button disabled={@length == 0 or @length > max_characters}>"Add to the agreement"</button>
      </div>
    </form>
  </div>
}

view OwnTerm(clause: Clause) {
  words: Text = match clause.source {
    :term(_) => clause.words
    :ruling(ruling) => "For {ruling.item.phrase()}, you chose “{sentence(ruling.winner, draft.form.neighbors)}” over “{sentence(ruling.loser, draft.form.neighbors)}”"
  }

  <li>
    <div class="words">{words}</div>
    <button
      class="ghost icon small"
      aria-label="Take out: {words}"
      on.click={take_out(clause.source)}
    >
      <Icon name={icons.trash_2}/>
    </button>
  </li>
}

fn take_out(source: Source) {
  draft.change(form => match source {
    :term(term) => form.withdraw(term)
    :ruling(ruling) => form.reopen(ruling.item)
  })
}
