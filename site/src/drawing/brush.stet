// A drag along the axis of sizes, and the filter that it stands for.
import ../rules/exclusion { Filter }
import ./scale { Scale }

// A shorter drag is a click with a shaky hand.
const least_travel = 0.8

pub type Brush { pub readonly pointer: Int, start: F64, pub readonly filter: Filter? = none }

pub fn Brush.new(pointer: Int, start: F64) -> Brush { Brush { pointer, start } }

// A drag past the smallest or the largest of `sizes` is left open at that end, since "under 150" is
// what the person means.
pub fn Brush.move_to(edit self, position: F64, axis: Scale, sizes: [F64]) {
  (from, to) = (min(@start, position), max(@start, position))

  // A log scale has no zero, and draws cells of that size at its start.
  low = if from <= 0.0 { 0.0 } else { axis.round_value_at(from) }
  high = axis.round_value_at(to)
  (least, most) = scale.extent(sizes)
  @filter = match (low <= least, high >= most) {
    _ if (position - @start).abs() < least_travel => none
    (true, false) => :sizes(:below(high), none)
    (false, true) => :sizes(:above(low), none)
    else => :sizes(:between(max(low, 0.0), high), none)
  }
}

// The stretch of the axis that a filter covers in one day's lanes, if it goes by size. With no day,
// that's in the lane that has all days.
pub fn stretch(filter: Filter, day: Size?, axis: Scale) -> (F64, F64)? {
  :sizes(range, own_day) = filter else return none
  if own_day is not none and own_day != day { return none }
  match range {
    :below(limit) => (0.0, axis.position(limit))
    :above(limit) => (axis.position(limit), 100.0)
    :between(low, high) => (axis.position(low), axis.position(high))
  }
}
