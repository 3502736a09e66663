// One situation, played through the neighbors' terms.
import icons { Icon }
import ../draft
import ../rules/stories { Story }
import ../rules/trial { Outcome }
import ./finding_card { FindingCard }
import ./frame { Frame }
import ./links { stops }
import ./status { icon_for }
import ./street { Street }

pub view StoryScreen(story: Story) at "/situations/{story}" in Frame {
  <Playthrough outcome={draft.results.of_story(story)} position={Int(story)}/>
}

view Playthrough(outcome: Outcome, position: Int) {
  live people = draft.form.neighbors
  live situation = outcome.situation
  live story = @situation.story

  <title>"{@story.title} · Shared Car Agreement"</title>
  <main class="playthrough">
    <Onward position={position} is_done={outcome.is_settled()}/>
    <div class="scene">
      <Street
        neighbors={@people}
        driver={if @story.mentions_driver() { @situation.driver } else { none }}
        mover={@situation.mover}
      >
        <Icon name={icon_for(@story)}/>
      </Street>
      <h1>{@story.title}</h1>
      <p class="story">{@situation.tell(@people)}</p>
    </div>
    <div class="findings">
      for finding in outcome.findings key finding.line.item {
        <FindingCard finding={finding} from={@story}/>
      }
    </div>
  </main>
}

view Onward(position: Int, is_done: Bool) {
  live open =
    stops(draft.results).filter(stop => stop.position != position and not stop.outcome.is_settled())
  live next = @open.first_where(stop => stop.position > position) else @open.first()

  <div class="onward row">
    <a class="button ghost" href="/situations"><Icon name={icons.arrow_left}/>"All situations"</a>
    if @next is some(stop) {
      <a class="button end" class.primary={is_done} href={stop.address}>
        "Next open situation" <Icon name={icons.arrow_right}/>
      </a>
    } else if is_done {
      <a class="button primary end" href="/agreement">
        "Read the agreement" <Icon name={icons.arrow_right}/>
      </a>
    }
  </div>
}
