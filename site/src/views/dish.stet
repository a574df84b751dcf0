import ../drawing/marks
import ../lab
import ../rules/estimate
import ../rules/tally { Tally }
import ../words/numbers { cell_count, rounded, with_unit }
import ./links

live typical_size = estimate.mean(lab.sizes)

fn summary(dish: Tally) -> Text {
  kept = "{dish.kept_count().with_commas()} of {cell_count(dish.spots.size)} kept"
  mean = dish.kept_mean() else return kept
  "{kept}, mean {with_unit(rounded(mean), lab.study.unit)}"
}

// A picture of a dish, which is pressed to exclude the dish or to put it back.
pub view DishButton(dish: Tally) {
  live picture = marks.dish_picture(dish.spots, @typical_size)
  live title = lab.study.dish_title(dish.position)

  <button
    class="plain dish"
    class.pointed={links.pointed_dish == dish.position}
    aria-label="Exclude {@title}"
    aria-pressed={lab.is_excluded(:dish(dish.position))}
    data-tip="Dish {dish.dish.name}: {summary(dish)}"
    disabled={lab.is_excluded(:day(dish.dish.day))}
    on.click={lab.toggle(:dish(dish.position))}
    on.pointerenter={links.point_at_dish(dish.position)}
    on.pointerleave={links.point_at_dish(none)}
    on.focus={links.point_at_dish(dish.position)}
    on.blur={links.point_at_dish(none)}
  >
    <svg viewBox="-50 -50 100 100" aria-hidden="true">
      <circle class="rim" r="48"/>
      <path class="excluded" d={@picture.excluded}/>
      <path class="kept" d={@picture.kept}/>
      <path class="cross" d="M-22 -22 22 22M22 -22 -22 22"/>
    </svg>
    <span aria-hidden="true">{dish.dish.name}</span>
  </button>
}
