// The main figure, which shows each day, the dishes in it, and the cells in those.
import icons { Icon }
import ../lab
import ../rules/tally { Tally }
import ../state/brushing
import ../state/changes
import ../words/numbers { cell_count, signed }
import ../words/phrases
import ./cells { Histograms, Strips }
import ./dated
import ./dish { DishButton }
import ./intervals { Ticks }
import ./lane
import ./links { tint }

// A longer name needs a wider column beside its dishes.
const longest_short_treatment = 9

pub view Nest() {
  live has_long_names = dated.has_long_days
    or lab.study.treatments.any(name => name.char_count() > longest_short_treatment)

  <section
    class="panel dark nest"
    class.long-names={@has_long_names}
    aria-label="Days, dishes and cells"
  >
    <header>
      <Hint/>
      <div class="tools">
        <button class="ghost small" aria-pressed={lane.is_log} on.click={lane.toggle_log()}>
          "Log scale"
        </button>
        <button class="ghost small" disabled={not changes.can_undo} on.click={changes.go_back()}>
          <Icon name={icons.undo_2}/>"Undo"
        </button>
        <button class="ghost small" disabled={not changes.can_redo} on.click={changes.go_forward()}>
          <Icon name={icons.redo_2}/>"Redo"
        </button>
      </div>
    </header>
    <div>
      <div class="histograms"><Histograms/></div>
      <div class="headings">
        <p><span>"Days"</span><span>"Dishes"</span></p>
        <Ticks axis={lane.axis}/>
      </div>
      for day in 0..lab.study.days.size { <Day day={day}/> }
      <div class="legend">
        <p class="note"><span class="dot">"dish mean"</span><span class="line">"day mean"</span></p>
        <div>
          <Ticks axis={lane.axis}/>
          <p class="note">
            "Size of each cell" if not lab.study.unit.is_empty() { " ({lab.study.unit})" }
          </p>
        </div>
      </div>
    </div>
  </section>
}

view Hint() {
  <p class="note hint" class.brushing={brushing.draft is not none}>
    if brushing.draft is some(filter) and lab.survey.ledger.entries.last() is some(entry) {
      "{phrases.filter(lab.study, filter)}: {cell_count(entry.removed.size)}. Escape cancels."
    } else {
      "Click out a day or a dish, or drag across the cells to brush some away."
    }
  </p>
}

view Day(day: Size) {
  live name = lab.study.days[day]
  live pair = lab.findings.filtered.pairs.first_where(it => it.day == day)

  <div
    class="day"
    class.pointed={links.pointed_day == day}
    role="group"
    aria-label={@name}
    on.pointerenter={links.point_at_day(day)}
    on.pointerleave={links.point_at_day(none)}
  >
    <button
      class="plain day-label"
      aria-label="Exclude {@name}"
      aria-pressed={lab.is_excluded(:day(day))}
      on.click={lab.toggle(:day(day))}
    >
      <strong>{@name}</strong>
      <small>
        if @pair is some(it) { {signed(it.difference_beyond_rounding())} } else { "not in n" }
      </small>
    </button>
    <div>
      for treatment in 0..lab.study.treatments.size {
        dishes = lab.tallies.filter(it => it.dish.day == day and it.dish.treatment == treatment)
        if not dishes.is_empty() { <Arm day={day} treatment={treatment} dishes={dishes}/> }
      }
    </div>
  </div>
}

// The dishes that got one treatment on one day.
view Arm(day: Size, treatment: Size, dishes: List<Tally>) {
  <div class="arm {tint(treatment)}">
    <span class="treatment">{lab.study.treatments[treatment]}</span>
    <div class="dishes">
      for tally in dishes { <DishButton dish={tally}/> }
    </div>
    <Strips day={day} treatment={treatment} dishes={dishes}/>
  </div>
}
