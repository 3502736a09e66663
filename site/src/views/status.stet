// How settled things, gaps and contradictions are marked, the same way on every screen.
import icons { Drawing, Icon }
import ../rules/finding { Verdict }
import ../rules/stories { Story }
import ../rules/trial { Outcome }

pub table Status | label: Str      | tone: Literal | icon: Drawing {
  settled        | "Settled"       | "success"     | icons.check
  gap            | "Gap"           | "warning"     | icons.circle_dashed
  contradiction  | "Contradiction" | "danger"      | icons.split
}

pub table status_of(verdict: Verdict) -> Status {
  :settled(_)    => :settled
  :gap           => :gap
  :contradiction => :contradiction
}

pub fn worst_status(outcome: Outcome) -> Status {
  if outcome.contradictions() > 0 { return :contradiction }
  if outcome.gaps() > 0 { :gap } else { :settled }
}

pub view Badge(status: Status, count: Int = 1) {
  <span class="badge {status.tone}">
    <Icon name={status.icon}/>
    if count == 1 { {status.label} } else { "{count} {status.name}s" }
  </span>
}

pub view OutcomeBadges(outcome: Outcome) {
  if outcome.is_settled() { <Badge status={:settled}/> }
  if outcome.contradictions() > 0 {
    <Badge status={:contradiction} count={outcome.contradictions()}/>
  }
  if outcome.gaps() > 0 { <Badge status={:gap} count={outcome.gaps()}/> }
}

pub table icon_for(story: Story) -> Drawing {
  :yearly_bills        => icons.receipt_text
  :road_trip           => icons.fuel
  :service             => icons.wrench
  :breakdown           => icons.triangle_alert
  :wrong_fuel          => icons.droplets
  :crash               => icons.octagon_alert
  :scratch             => icons.search
  :lost_key            => icons.key_round
  :guest_weekend       => icons.dog
  :guest_wont_pay      => icons.phone_missed
  :dent_after_move     => icons.door_open
  :renewal_after_move  => icons.calendar_clock
  :worn_out_after_move => icons.cog
  :buyout              => icons.hand_coins
  :sale                => icons.tag
  :custom(_)           => icons.notebook_pen
}
