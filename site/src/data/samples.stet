// Made-up studies, each of which sets one trap. Saved exclusions refer to their dishes by position,
// so a sample has to come out the same every time.
import random
import ../rules/study { CellSize, Measurement, Study }

const cells_in_dish = 125
const dish_names = ["A", "B", "C"]
const dish_spread = 0.025
const debris_size = 55.0
const debris_spread = 0.3
const drying = 0.68

pub table Sample   | title: Str {
  dirty_dishes     | "Dirty dishes"
  lucky_day        | "One lucky day"
  tempting_cut     | "A tempting cut"
  missing_controls | "Missing controls"
}

pub fn Sample.story(self) -> Str {
  match self {
    :dirty_dishes => "Does the drug make cells larger? The software took some debris for cells, and one dish dried out on Day 3. Can you find both?"
    :lucky_day => "Pool the cells, and the drug looks like a triumph. Now see what's left of it when you click out Day 3."
    :tempting_cut => "This drug makes sizes more varied, but no larger. Brush away the cells under 330 µm², and watch a discovery appear from nowhere."
    :missing_controls => "Five days at the bench, but not every treatment was run on each. Change what's compared, and keep an eye on n."
  }
}

// The dishes that got one treatment on one day. `debris` is the number of specks in each.
data Batch {
  day: Int,
  treatment: Text,
  mean: F64,
  spread: F64 = 0.19,
  debris: Int = 0,
  dried_dish: Text = "",
}

fn Sample.batches(self) -> List<Batch> {
  match self {
    :dirty_dishes => [
      Batch { day: 1, treatment: "Control", mean: 410.0, debris: 9 },
      Batch { day: 1, treatment: "Drug", mean: 470.0, debris: 25 },
      Batch { day: 2, treatment: "Control", mean: 505.0, debris: 21 },
      Batch { day: 2, treatment: "Drug", mean: 570.0, debris: 8 },
      Batch { day: 3, treatment: "Control", mean: 450.0, debris: 12 },
      Batch { day: 3, treatment: "Drug", mean: 505.0, debris: 13, dried_dish: "B" },
      Batch { day: 4, treatment: "Control", mean: 535.0, debris: 10 },
      Batch { day: 4, treatment: "Drug", mean: 585.0, debris: 12 },
    ]
    :lucky_day => series("Control", [(1, 470.0), (2, 430.0), (3, 420.0), (4, 505.0)])
      + series("Drug", [(1, 478.0), (2, 424.0), (3, 590.0), (4, 512.0)])
    :tempting_cut => series(
      "Control",
      [(1, 440.0), (2, 470.0), (3, 425.0), (4, 455.0)],
      spread: 0.14,
    ) + series("Drug", [(1, 440.0), (2, 470.0), (3, 425.0), (4, 455.0)], spread: 0.32)
    :missing_controls => series("Vehicle", [(1, 430.0), (2, 490.0), (4, 455.0), (5, 520.0)])
      + series("Low dose", [(1, 395.0), (3, 510.0), (4, 425.0), (5, 470.0)])
      + series("High dose", [(1, 330.0), (2, 385.0), (3, 440.0), (4, 365.0), (5, 400.0)])
  }
}

fn series(treatment: Str, means: [(Int, F64)], spread: F64 = 0.19) -> List<Batch> {
  means.map(((day, mean)) => Batch { day, treatment, mean, spread })
}

pub fn Sample.grow(self) -> Study {
  var rng = random.new(7), measurements = List<Measurement>()
  for batch in @batches().sorted_by(batch => batch.day) {
    for dish in dish_names { measurements += grow_dish(edit rng, batch, dish) }
  }

  Study(measurements, unit: "µm²")
}

fn grow_dish(edit rng: random.Rng, batch: Batch, dish: Str) -> List<Measurement> {
  health = if dish == batch.dried_dish { drying } else { 1.0 }
  dish_mean = log_normal(edit rng, batch.mean * health, dish_spread)
  var sizes = List.filled_by(cells_in_dish, i => {
    if i < batch.debris { return log_normal(edit rng, debris_size, debris_spread) }
    log_normal(edit rng, dish_mean, batch.spread)
  })

  rng.shuffle(edit sizes)
  sizes.map(size => Measurement {
    day: "Day {batch.day}",
    treatment: batch.treatment,
    dish,
    size: CellSize.of(size.round_to(1)) else panic("a made-up size is positive and modest"),
  })
}

// The last term keeps the mean where it is, however wide the spread.
fn log_normal(edit rng: random.Rng, mean: F64, spread: F64) -> F64 {
  mean * (spread * rng.normal() - spread * spread / 2.0).exp()
}
