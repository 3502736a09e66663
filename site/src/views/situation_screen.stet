// One situation, played through the neighbors' terms.
import icons { Icon }
import ../draft
import ../rules/stories { Story }
import ../rules/trial { Outcome }
import ./finding_card { FindingCard }
import ./frame { Frame }
import ./status { icon_for }
import ./street { Street }

pub view StoryScreen(story: Story) at "/situations/{story}" in Frame {
  <Playthrough outcome={draft.results.of_story(story)}/>
}

view Playthrough(outcome: Outcome) {
  live people = draft.form.neighbors
  live situation = outcome.situation
  live story = @situation.story

  <title>"{@story.title} · Shared Car Agreement"</title>
  <main class="playthrough">
    <div class="scene">
      <Street
        neighbors={@people}
        driver={if @story.mentions_driver() { @situation.driver } else { none }}
        mover={@situation.mover}
      >
        <Icon name={icon_for(@story)}/>
      </Street>
      <h1>{@story.title}</h1>
      <p class="story">{@situation.tell(@people)}</p>
    </div>
    <div class="findings">
      for finding in outcome.findings key finding.line.item {
        <FindingCard finding={finding} from={@story}/>
      }
    </div>
  </main>
}
