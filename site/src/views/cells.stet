// The cells' sizes, as a strip of dots for each dish and a histogram for each treatment.
import ../drawing/marks
import ../drawing/scale
import ../lab
import ../rules/comparison
import ../rules/study { Cell }
import ../rules/tally { Tally }
import ./lane { Lane }
import ./links { tint }

pub view Strips(day: Size, treatment: Size, dishes: List<Tally>) {
  live mean = comparison.day_mean(lab.survey.ledger.kept, day, treatment)

  <Lane day={day}>
    if @mean is some(size) {
      <i class="day-mean" style.left="{lane.axis.position(size)}%"></i>
    }
    for dish in dishes { <Strip dish={dish}/> }
  </Lane>
}

view Strip(dish: Tally) {
  live dots = marks.strip(dish.spots, lane.axis)

  <div
    class="strip"
    class.sparse={dish.spots.size < 40}
    class.pointed={links.pointed_dish == dish.position}
    on.pointerenter={links.point_at_dish(dish.position)}
    on.pointerleave={links.point_at_dish(none)}
  >
    <svg role="img" aria-label="Cell sizes in {lab.study.dish_title(dish.position)}">
      <svg viewBox="0 -18 1000 136" preserveAspectRatio="none">
        <path class="excluded" d={@dots.excluded}/>
        <path class="kept" d={@dots.kept}/>
      </svg>
      <text x="100%" y="50%">{dish.dish.name}</text>
      if dish.kept_mean() is some(mean) {
        <circle cx="{lane.axis.position(mean)}%" cy="50%" r="4.5"/>
      }
    </svg>
  </div>
}

data Shape { key treatment: Size, all: List<F64>, kept: List<F64>, caption: Text }

fn sizes_in(cells: [Cell], treatment: Size) -> List<F64> {
  comparison.sizes(cells.filter(cell => cell.treatment == treatment))
}

fn shape_of(treatment: Size) -> Shape {
  (all, kept) = (sizes_in(lab.study.cells, treatment), sizes_in(lab.survey.ledger.kept, treatment))
  Shape {
    treatment,
    all: marks.bin_shares(all, all.size, lane.axis),
    kept: marks.bin_shares(kept, all.size, lane.axis),
    caption: "{kept.size.with_commas()} of {all.size.with_commas()} kept",
  }
}

// The two treatments are back to back, so that a cut that hurts one of them more is easy to see.
pub view Histograms() {
  live shapes = [lab.contrast.control, lab.contrast.treated].map(treatment => shape_of(treatment))
  live tallest = scale.extent(@shapes.flat_map(shape => shape.all)).1

  <div class="captions">
    for shape in @shapes {
      <p class={tint(shape.treatment)}>
        <strong>"{lab.study.treatments[shape.treatment]} "</strong><span>{shape.caption}</span>
      </p>
    }
  </div>
  <Lane>
    for shape in @shapes {
      <svg
        class="histogram {tint(shape.treatment)}"
        viewBox="0 0 1000 100"
        preserveAspectRatio="none"
        role="img"
        aria-label="Histogram of {lab.study.treatments[shape.treatment]} cell sizes"
      >
        <path class="all" d={marks.skyline(shape.all, @tallest)}/>
        <path class="kept" d={marks.skyline(shape.kept, @tallest)}/>
      </svg>
    }
  </Lane>
}
