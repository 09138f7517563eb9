// The headline of one curve: its typical wait, and what that rests on.
import icons { Icon }
import ../../share/day_part { DayPart }
import ../../share/kaplan_meier { Curve, enough_waits }
import ./wording

pub view Summary(curve: Curve, part: DayPart) {
  <div class="summary {part.name}">
    <p class="part">
      <Icon name={if part is :morning { icons.sunrise } else { icons.sun }}/>{part.label}
    </p>
    <p class="headline" class.unknown={curve.typical is none}>{wording.typical_wait(curve)}</p>
    if curve.count() > 0 {
      <small class="basis muted">{wording.endings(curve)}</small>
      if curve.typical is none {
        <small class="muted">"Curve stays above half"</small>
      }
      if curve.count() < enough_waits {
        <small class="warning">"Too few to rely on"</small>
      }
    }
  </div>
}
