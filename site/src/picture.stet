// What the screens ask of a counter's pair of curves.
import ../../share/day_part { DayPart }
import ../../share/kaplan_meier { Curve }
import ../../src/curves { Picture }

pub fn has_no_reports(picture: Picture) -> Bool {
  picture.morning.count() + picture.afternoon.count() == 0
}

pub fn curve_for(picture: Picture, part: DayPart) -> read Curve {
  from picture

  if part is :morning { picture.morning } else { picture.afternoon }
}
