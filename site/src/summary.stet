// What a counter's curves come to: each one's typical wait, how sure that is, and which is quicker.
import icons { Icon }
import ../../share/day_part { DayPart }
import ../../share/kaplan_meier { Curve }
import ../../share/verdict { Verdict }
import ../../src/curves { Picture }
import ./wording

pub view Summaries(picture: Picture) {
  <div class="pair">
    <Summary curve={picture.morning} part={:morning}/>
    <Summary curve={picture.afternoon} part={:afternoon}/>
  </div>
  <VerdictLine verdict={picture.verdict}/>
}

view VerdictLine(verdict: Verdict?) {
  if verdict is some(found) {
    <p class="verdict" class.morning={found is :mornings} class.afternoon={found is :afternoons}>
      {found.label}
    </p>
  }
}

view Summary(curve: Curve, part: DayPart) {
  <div class="summary {part.name}">
    <p class="part">
      <Icon name={if part is :morning { icons.sunrise } else { icons.sun }}/>{part.label}
    </p>
    <p class="headline" class.unknown={curve.typical is none}>{wording.typical_wait(curve)}</p>
    if curve.range is some(range) { <p class="likely">{wording.likely_range(range)}</p> }
    if curve.count() > 0 {
      <small class="basis muted">
        <span class="unbroken">"{wording.served(curve)},"</span>
        " "
        <span class="unbroken">{wording.gave_up(curve)}</span>
      </small>
      if curve.typical is none {
        <small class="muted">"Curve stays above half"</small>
      }
      if wording.has_too_few(curve) {
        <small class="warning">"Too few to rely on"</small>
      }
    }
  </div>
}
