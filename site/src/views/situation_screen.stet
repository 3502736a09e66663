// One situation, played through the neighbors' terms.
import icons { Icon }
import json
import router
import ../draft
import ../rules/form { Form }
import ../rules/stories { Situation, Story }
import ../rules/trial { try_out }
import ./custom_controls { StoryButtons }
import ./finding_card { FindingCard }
import ./frame { Frame, Nowhere }
import ./links { Stop, is_custom_slug, kept_address, stop_named, stops }
import ./status { icon_for }
import ./street { Street }
import ./what_if { WhatIf }

pub view StoryScreen(slug: Text) at "/situations/{slug}" in Frame {
  if stop_named(slug, draft.results) is some(stop) {
    <Playthrough stop={stop}/>
  } else if is_custom_slug(slug) {
    <Gone/>
  } else {
    <Nowhere/>
  }
}

pub view KeptScreen(number: Size) at "/situations/kept/{number}" in Frame {
  if number >= 1 and stops(draft.results).filter(it => it.is_kept).get(number - 1) is some(stop) {
    <Playthrough stop={stop}/>
  } else {
    <Gone/>
  }
}

pub view Gone() {
  <main class="flow narrow">
    <h1>"That situation isn't here any more"</h1>
    <p><a href="/situations">"See all the situations"</a></p>
  </main>
}

view Playthrough(stop: Stop) {
  // A version that hasn't been kept is held in the address, so that Back and a reload return to it.
  // It's after the #, which a browser doesn't send to the host.
  live changed = version_in(router.fragment(), stop.outcome.situation.story, draft.form)
  live is_changed = @changed is not none
  live outcome = if @changed is some(version) { try_out(draft.form, version) } else { stop.outcome }
  live situation = @outcome.situation
  live can_keep = stop.custom() is none

  fn try_version(version: Situation) {
    is_as_it_was = version == Situation { ..stop.outcome.situation, is_what_if: true }
    router.replace(if is_as_it_was { stop.address } else { "#{json.encode(version)}" })
  }

  fn keep() {
    version = copy @situation
    draft.change(form => form.keep(version))
    router.replace(stop.address)
    if draft.form.what_ifs.find(version) is some(index) { router.push(kept_address(index)) }
  }

  <title>"{@situation.title()} · Shared Car Agreement"</title>
  <main class="playthrough">
    <Onward position={stop.position} is_done={stop.outcome.is_settled()}/>
    <Scene situation={@situation} title={stop.outcome.situation.title()}/>
    <div class="findings">
      for finding in @outcome.findings key finding.line.item {
        <FindingCard
          finding={finding}
          from={if @situation.is_what_if { none } else { @situation.story }}
        />
      }
    </div>
    <WhatIf situation={@situation} on.change={try_version(value)}>
      <div class="row">
        if @can_keep {
          <button disabled={not @is_changed} on.click={keep()}>"Keep this version"</button>
        }
        <button class="ghost" disabled={not @is_changed} on.click={router.replace(stop.address)}>
          "Put it back"
        </button>
        if stop.is_kept {
          <button
            class="ghost danger"
            disabled={@is_changed}
            on.click={forget(stop.outcome.situation)}
          >
            "Remove this version"
          </button>
        }
      </div>
      <small class="muted">
        if @can_keep {
          "A version that you keep is tried with the rest, and becomes a worked example."
        } else {
          "This is only to try things out. It doesn't change your situation or its worked example."
        }
      </small>
    </WhatIf>
  </main>
}

// An Undo or another tab may have taken away a neighbor who's in it, or renumbered the kept ones.
fn version_in(fragment: Str, story: Story, form: Form) -> Situation? {
  version = try json.try_decode<Situation>(fragment)
  if version.story == story and form.has_cast_of(version) { version } else { none }
}

fn forget(take situation: Situation) {
  draft.change(form => form.forget(situation))
  router.push("/situations")
}

view Scene(situation: Situation, title: Str) {
  told = situation.tell(draft.form.neighbors)

  <div class="scene">
    <Street
      neighbors={draft.form.neighbors}
      driver={if situation.story.mentions_driver() { situation.driver } else { none }}
      mover={situation.mover}
    >
      <Icon name={icon_for(situation.story)}/>
    </Street>
    <h1>{title}</h1>
    if not told.is_empty() { <p class="story">{told}</p> }
    if situation.story is :custom(custom) { <StoryButtons number={custom.number}/> }
  </div>
}

view Onward(position: Int, is_done: Bool) {
  live open =
    stops(draft.results).filter(stop => stop.position != position and not stop.outcome.is_settled())
  live next = @open.first_where(stop => stop.position > position) else @open.first()

  <div class="onward row">
    <a class="button ghost" href="/situations"><Icon name={icons.arrow_left}/>"All situations"</a>
    if @next is some(stop) {
      <a class="button end" class.primary={is_done} href={stop.address}>
        "Next open situation" <Icon name={icons.arrow_right}/>
      </a>
    } else if is_done {
      <a class="button primary end" href="/agreement">
        "Read the agreement" <Icon name={icons.arrow_right}/>
      </a>
    }
  </div>
}
