// The labels that advice and repairs carry wherever they're shown.
import icons { Icon }
import ../../src/records { Outcome }
import ../../src/standing { Standing }

pub view StandingBadge(standing: Standing) {
  match standing {
    :checked => <span class="badge success"><Icon name={icons.badge_check}/>"Checked"</span>
    :uncovered => <span class="badge warning"><Icon name={icons.hourglass}/>"Provisional"</span>
    :objected => <span class="badge danger"><Icon name={icons.octagon_alert}/>"Provisional"</span>
    :withdrawn => <span class="badge"><Icon name={icons.ban}/>"Provisional"</span>
  }
}

// `outcome` is none while the repair is under way.
pub view RepairBadges(outcome: Outcome?, is_in_doubt: Bool) {
  match outcome {
    none => <span class="badge primary"><Icon name={icons.wrench}/>"Under way"</span>
    some(:finished) => <span class="badge"><Icon name={icons.check}/>"Finished"</span>
    some(:abandoned) => <span class="badge"><Icon name={icons.ban}/>"Abandoned"</span>
  }
  if is_in_doubt {
    <span class="badge danger"><Icon name={icons.siren}/>"In doubt"</span>
  }
}

pub view DoubtBadge(count: Int) {
  <span class="badge danger">
    <Icon name={icons.siren}/>"{count.with_noun("repair", "repairs")} in doubt"
  </span>
}
