// Draws many cells as one SVG path, since an element for each would be too slow to brush over.
import ../rules/tally { Spot }
import ./scale { Scale }

const golden_angle = 2.399963
const most_in_picture = 150
const dish_radius = 42.0
const bin_count = 80

pub data Paths { kept: Text = "", excluded: Text = "" }

fn Paths.add(edit self, spot: Spot, shape: Str) {
  if spot.is_kept { @kept.add(shape) } else { @excluded.add(shape) }
}

// A dish from above, centered on the origin. The cells' places are invented, but each one's area
// follows its size. A crowded dish shows an evenly spaced selection.
pub fn dish_picture(spots: [Spot], typical_size: F64) -> Paths {
  count = min(spots.size, most_in_picture)
  typical_radius = if count < 40 { 4.5 } else { 2.6 }
  var paths = Paths {}
  for i in 0..count {
    spot = spots[i * spots.size / count]
    (distance, angle) = (dish_radius * ((F64(i) + 0.5) / F64(count)).sqrt(), F64(i) * golden_angle)
    relative = if typical_size > 0.0 { spot.size / typical_size } else { 1.0 }
    radius = (typical_radius * relative.sqrt()).clamp(0.6, 7.0)
    paths.add(spot, circle(distance * angle.cos(), distance * angle.sin(), radius))
  }

  paths
}

// One arc that ends just short of its start is a whole circle.
fn circle(x: F64, y: F64, radius: F64) -> Text {
  r = radius.to_fixed(1)
  "M{x.to_fixed(1)} {(y - radius).to_fixed(1)}a{r} {r} 0 1 0 .1 0z"
}

// A dot for each cell, in a box that's 1000 wide and 100 high. Heights only keep the dots apart.
pub fn strip(spots: [Spot], axis: Scale) -> Paths {
  var paths = Paths {}
  for i, spot in spots {
    x = (axis.position(spot.size) * 10.0).round().to_int_clamped(0, 1000)
    paths.add(spot, "M{x} {i * 62 % 101}h.1")
  }

  paths
}

// The share of `total` that falls in each of a histogram's bins.
pub fn bin_shares(sizes: [F64], total: Size, axis: Scale) -> List<F64> {
  var shares = List.filled(bin_count, 0.0)
  for size in sizes {
    bin = (axis.position(size) / 100.0 * F64(bin_count)).floor().to_int_clamped(0, bin_count - 1)
    shares[bin] += 1.0 / F64(total)
  }

  shares
}

// The outline of a histogram, in the same box as a strip.
pub fn skyline(shares: [F64], tallest: F64) -> Text {
  var path = "M0 100"
  for share in shares {
    path.add("V{(100.0 - 100.0 * share / tallest).to_fixed(1)}h{1000.0 / F64(bin_count)}")
  }

  path + "V100z"
}
