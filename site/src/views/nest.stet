// The main figure, which shows each day, the dishes in it, and the cells in those.
import icons { Icon }
import ../lab
import ../rules/tally { Tally }
import ../words/numbers { signed }
import ./dish { DishButton }
import ./links { tint }

pub view Nest() {
  <section class="panel dark nest" aria-label="Days, dishes and cells">
    <header>
      <p class="note">"Click a day or a dish to exclude it."</p>
      <div class="tools">
        <button class="ghost small" disabled={not lab.can_undo} on.click={lab.undo_change()}>
          <Icon name={icons.undo_2}/>"Undo"
        </button>
        <button class="ghost small" disabled={not lab.can_redo} on.click={lab.redo_change()}>
          <Icon name={icons.redo_2}/>"Redo"
        </button>
      </div>
    </header>
    <div>
      for day in 0..lab.study.days.size { <Day day={day}/> }
    </div>
  </section>
}

view Day(day: Size) {
  live name = lab.study.days[day]
  live pair = lab.findings.filtered.pairs.first_where(it => it.day == day)

  <div
    class="day"
    class.pointed={links.pointed_day == day}
    role="group"
    aria-label={@name}
    on.pointerenter={links.point_at_day(day)}
    on.pointerleave={links.point_at_day(none)}
  >
    <button
      class="plain day-label"
      aria-label="Exclude {@name}"
      aria-pressed={lab.is_excluded(:day(day))}
      on.click={lab.toggle(:day(day))}
    >
      <strong>{@name}</strong>
      <small>
        if @pair is some(it) { {signed(it.difference())} } else { "not in n" }
      </small>
    </button>
    <div>
      for treatment in 0..lab.study.treatments.size {
        dishes = lab.tallies.filter(it => it.dish.day == day and it.dish.treatment == treatment)
        if not dishes.is_empty() { <Arm treatment={treatment} dishes={dishes}/> }
      }
    </div>
  </div>
}

// The dishes that got one treatment on one day.
view Arm(treatment: Size, dishes: List<Tally>) {
  <div class="arm {tint(treatment)}">
    <span class="treatment">{lab.study.treatments[treatment]}</span>
    <div class="dishes">
      for tally in dishes { <DishButton dish={tally}/> }
    </div>
  </div>
}
