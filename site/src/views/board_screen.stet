// The third step: how the answers fare in every situation.
import icons { Icon }
import widgets/tabs
import ../draft
import ../rules/trial { Trial }
import ../rules/wording { listed }
import ./custom_controls { AddStoryButton }
import ./frame { Frame }
import ./ledger { Ledger }
import ./links { Stop, stops }
import ./situation_card { SituationCard }
import ./status { worst_status }

pub table Listing | label: Str {
  cards           | "By situation"
  bills           | "Settled bills"
}

pub view BoardScreen(edit show: Listing = :cards) at "/situations" in Frame {
  live all_stops = stops(draft.results)
  live open = @all_stops.filter(stop => not stop.outcome.is_settled())
  live settled = @all_stops.filter(stop => stop.outcome.is_settled())

  <title>"Situations · Shared Car Agreement"</title>
  <main class="flow">
    <header>
      <hgroup>
        <h1>{headline(draft.results)}</h1>
        <p>
          "Each situation is tried with every one of you in every part, and shown the way that it goes worst."
        </p>
      </hgroup>
      if draft.form.terms.all.is_empty() {
        <a class="button primary" href="/questions">"Answer the questions first"</a>
      } else if @open.first() is some(first) {
        <a class="button primary" href={first.address}>
          "Work through them" <Icon name={icons.arrow_right}/>
        </a>
      } else {
        <a class="button primary" href="/agreement">
          "Read the agreement" <Icon name={icons.arrow_right}/>
        </a>
      }
    </header>
    <div class="progress" aria-hidden="true">
      for stop in @settled + @open { <span class="is-{worst_status(stop.outcome).name}"></span> }
    </div>
    <AddStoryButton/>
    <tabs.Tabs
      id="listing"
      aria-label="Listing"
      items={Listing.all}
      selected={@show}
      on.select={@show = value}
    >
      view label(listing) { {listing.label} }
    </tabs.Tabs>
    <tabs.Panel id="listing" class="stack">
      match @show {
        :cards => {
          <Group title="Still open" group={@open} total={@all_stops.size}/>
          <Group title="Settled" group={@settled} total={@all_stops.size}/>
        }
        :bills => <Ledger/>
      }
    </tabs.Panel>
  </main>
}

view Group(title: Str, group: [Stop], total: Int) {
  if group.is_empty() { return }

  <h2>"{title} " <small class="muted">"{group.size} of {total}"</small></h2>
  <ul class="board">
    for stop in group { <SituationCard stop={stop}/> }
  </ul>
}

fn headline(trial: Trial) -> Text {
  if trial.is_settled() { return "Every situation is settled" }
  var counts = List<Text>()
  if trial.contradictions() > 0 {
    counts.push(trial.contradictions().with_noun("contradiction", "contradictions"))
  }

  if trial.gaps() > 0 { counts.push(trial.gaps().with_noun("gap", "gaps")) }
  "{listed(counts)} to settle"
}
