// How missed safety steps are shown.
import icons { Icon }

pub view SafetyBadge(missed: Int) {
  if missed == 0 {
    <span class="badge success"><Icon name={icons.shield_check}/>"Safe"</span>
  } else {
    <span class="badge danger"><Icon name={icons.shield_alert}/>"Missed {missed}"</span>
  }
}
