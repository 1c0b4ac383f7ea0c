// The label that advice carries wherever it's shown.
import icons { Icon }
import ../../src/standing { Standing }

pub view StandingBadge(standing: Standing) {
  match standing {
    :checked => <span class="badge success"><Icon name={icons.badge_check}/>"Checked"</span>
    :uncovered => <span class="badge warning"><Icon name={icons.hourglass}/>"Provisional"</span>
    :objected => <span class="badge danger"><Icon name={icons.octagon_alert}/>"Provisional"</span>
    :withdrawn => <span class="badge"><Icon name={icons.ban}/>"Provisional"</span>
  }
}
