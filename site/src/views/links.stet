// What ties the charts together: the treatments' colors, and the dish or day that's pointed at.
import ../lab

pub var pointed_day: Size? = none
pub var pointed_dish: Size? = none

pub fn point_at_day(day: Size?) { @pointed_day = day }

pub fn point_at_dish(dish: Size?) { @pointed_dish = dish }

// The class that sets a treatment's color.
pub fn tint(treatment: Size) -> Literal {
  if treatment == lab.contrast.control { return "control" }
  if treatment == lab.contrast.treated { "treated" } else { "bystander" }
}
