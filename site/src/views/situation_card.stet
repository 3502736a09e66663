// A situation in brief, as a link to the whole of it.
import icons { Icon }
import ../draft
import ../rules/agreement { label_with_bill }
import ../rules/finding { Finding }
import ../rules/wording { portions }
import ./links { Stop }
import ./shares { Bar }
import ./status { icon_for, status_of, worst_status }

pub view SituationCard(stop: Stop, tells_story: Bool = true) {
  situation = stop.outcome.situation

  <li class="card situation is-{worst_status(stop.outcome).name}">
    <h3>
      <span class="emblem"><Icon name={icon_for(situation.story)}/></span>
      <a href={stop.address}>{situation.title()}</a>
    </h3>
    if tells_story {
      <p class="muted">{situation.tell(draft.form.neighbors)}</p>
    }
    <ul class="lines">
      for finding in stop.outcome.findings key finding.line.item {
        <LineSummary finding={finding}/>
      }
    </ul>
  </li>
}

view LineSummary(finding: Finding) {
  status = status_of(finding.verdict)

  <li>
    <span>"{label_with_bill(finding)} "</span>
    match finding.verdict {
      :settled(:shares(split))
        if portions(split, draft.form.neighbors) is [only] => <span class="doer">{only.name}</span>
      :settled(:shares(split)) => <div class="small-bar">
        <Bar split={split} neighbors={draft.form.neighbors}/>
        <span class="sr-only">{status.label}</span>
      </div>
      :settled(:job(seat)) => <span class="doer">{draft.form.neighbors.name(seat)}</span>
      :settled(:turns) => <span class="doer">"In turns"</span>
      else => <strong class={status.tone}>{status.label}</strong>
    }
  </li>
}
