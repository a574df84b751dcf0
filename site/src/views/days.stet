// The day means that the test is run on, and what becomes of the effect without each.
import ../drawing/scale { Scale }
import ../lab
import ../rules/comparison { Pair }
import ../rules/influence
import ../words/numbers { rounded, tick_label }
import ./dated { Dated }
import ./intervals { IntervalBar, Ticks, effect_axis }
import ./links

// With more days than this, their names would crowd the slope chart.
const most_labels = 10
const label_gap = 7.5

live whole = lab.findings.filtered
live carrying = influence.carrying_days(@whole)

pub view Days() {
  <section class="panel">
    <h2>"Day by day"</h2>
    if @whole.pairs.is_empty() {
      <p class="note">"No day has both treatments, so there's nothing to compare."</p>
    } else {
      <div class="halves">
        <figure>
          <figcaption class="note">
            "Each line is one experiment. The test sees only their slopes."
          </figcaption>
          <Slopes/>
        </figure>
        <figure id="leave-out">
          <figcaption class="note">"A sound result survives the loss of any one day."</figcaption>
          <LeaveOneOut/>
        </figure>
      </div>
    }
  </section>
}

// How far down the chart a size is, as a percentage.
fn depth(axis: Scale, size: F64) -> F64 { 100.0 - axis.position(size) }

view Slopes() {
  live axis =
    scale.linear(@whole.pairs.flat_map(pair => [pair.control, pair.treated]), tick_count: 4)
  live label_depths =
    scale.spread_out(@whole.pairs.map(pair => depth(@axis, pair.treated)), label_gap)

  <svg id="slopes" role="group" aria-label="Each day's mean under the two treatments">
    for i, tick in @axis.ticks key i {
      y = "{depth(@axis, tick)}%"
      <line class="grid" x1="14%" x2="76%" y1={y} y2={y}/>
      <text class="tick" x="12%" y={y}>{tick_label(tick)}</text>
    }
    <text class="heading control" x="22%" y="100%" dy="16">
      {lab.study.treatments[lab.contrast.control]}
    </text>
    <text class="heading treated" x="70%" y="100%" dy="16">
      {lab.study.treatments[lab.contrast.treated]}
    </text>
    for i, pair in @whole.pairs key pair.day {
      <Slope
        pair={pair}
        axis={@axis}
        label_depth={if @whole.pairs.size <= most_labels { @label_depths.get(i) } else { none }}
      />
    }
  </svg>
}

view Slope(pair: Pair, axis: Scale, label_depth: F64?) {
  live name = lab.study.days[pair.day]
  live means = "{@name}: {rounded(pair.control)} to {rounded(pair.treated)}"
  live from = "{depth(axis, pair.control)}%"
  live to = "{depth(axis, pair.treated)}%"

  <g
    class="slope"
    class.pointed={links.pointed_day == pair.day}
    class.carrying={@carrying.has(pair.day)}
    role="img"
    aria-label={@means}
    data-tip={@means}
    tabindex="0"
    on.pointerenter={links.point_at_day(pair.day)}
    on.pointerleave={links.point_at_day(none)}
    on.focus={links.point_at_day(pair.day)}
    on.blur={links.point_at_day(none)}
  >
    <line x1="22%" x2="70%" y1={@from} y2={@to}/>
    <circle class="control" cx="22%" cy={@from} r="5.5"/>
    <circle class="treated" cx="70%" cy={@to} r="5.5"/>
    if label_depth is some(y) { <text x="78%" y="{y}%">{@name}</text> }
  </g>
}

view LeaveOneOut() {
  live rows = @whole.pairs.map(pair => (pair.day, @whole.without(pair.day).estimate))
  live axis = effect_axis(@rows.map(row => row.1) + [@whole.estimate])

  <div class="omissions" class.long-names={dated.has_long_days}>
    <div class="omission">
      <strong>"All days"</strong><IntervalBar found={@whole.estimate} axis={@axis}/>
    </div>
    for (day, rest) in @rows key day {
      <div
        class="omission"
        class.pointed={links.pointed_day == day}
        class.carrying={@carrying.has(day)}
        on.pointerenter={links.point_at_day(day)}
        on.pointerleave={links.point_at_day(none)}
      >
        <span><Dated text="Without {lab.study.days[day]}"/></span>
        <IntervalBar found={rest} axis={@axis} is_faint={true}/>
      </div>
    }
    <div class="omission axis"><span></span><Ticks axis={@axis}/></div>
  </div>
}
