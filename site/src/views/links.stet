// What ties the charts together: the treatments' colors, and the dish or day that's pointed at.
import ../lab

pub var pointed_day: Size? = none
pub var pointed_dish: Size? = none

pub fn point_at_day(day: Size?) { @pointed_day = day }

pub fn point_at_dish(dish: Size?) { @pointed_dish = dish }

const bystander_tints: List<Literal> = [
  "tint-blue", "tint-orange", "tint-cyan", "tint-yellow", "tint-red", "tint-violet", "tint-silver",
  "tint-tan", "tint-pink",
]

// The class that sets a treatment's color. The others keep theirs whichever row is picked, so there
// are nine, of which eight are left beside the picked row's.
pub fn tint(treatment: Size) -> Literal {
  if treatment == lab.contrast.control { return "control" }
  if treatment == lab.contrast.treated { return "treated" }
  row = if treatment < lab.contrast.control { treatment } else { treatment - 1 }
  bystander_tints[row % bystander_tints.size]
}
