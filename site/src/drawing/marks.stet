// Draws many cells as one SVG path, since an element for each would be too slow to brush over.
import ../rules/tally { Spot }

const golden_angle = 2.399963
const most_in_picture = 150
const dish_radius = 42.0

pub data Paths { kept: Text = "", excluded: Text = "" }

fn Paths.add(edit self, spot: Spot, shape: Str) {
  if spot.is_kept { @kept.add(shape) } else { @excluded.add(shape) }
}

// A dish from above, centered on the origin. The cells' places are invented, but each one's area
// follows its size. A crowded dish shows an evenly spaced selection.
pub fn dish_picture(spots: [Spot], typical_size: F64) -> Paths {
  count = min(spots.size, most_in_picture)
  var paths = Paths {}
  for i in 0..count {
    spot = spots[i * spots.size / count]
    (distance, angle) = (dish_radius * ((F64(i) + 0.5) / F64(count)).sqrt(), F64(i) * golden_angle)
    relative = if typical_size > 0.0 { spot.size / typical_size } else { 1.0 }
    radius = (2.6 * relative.sqrt()).clamp(0.6, 6.0)
    paths.add(spot, circle(distance * angle.cos(), distance * angle.sin(), radius))
  }

  paths
}

// One arc that ends just short of its start is a whole circle.
fn circle(x: F64, y: F64, radius: F64) -> Text {
  r = radius.to_fixed(1)
  "M{x.to_fixed(1)} {(y - radius).to_fixed(1)}a{r} {r} 0 1 0 .1 0z"
}
