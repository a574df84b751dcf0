// The pieces of a forest plot, in which each row is one estimate of the treatment's effect.
import ../drawing/scale { Scale }
import ../rules/estimate { Estimate }
import ../words/numbers { signed, tick_label }
import ../words/phrases

// An axis with room for zero, and for all of these.
pub fn effect_axis(estimates: [Estimate?]) -> Scale {
  var values: List<F64> = [0.0]
  for found in estimates {
    it = found else continue
    values.push(it.difference)
    if it.interval is some(range) { values += [range.low, range.high] }
  }

  scale.linear(values, tick_count: 4)
}

fn description(found: Estimate?) -> Text {
  it = found else return "No estimate"
  range = it.interval else return signed(it.difference)
  "{signed(it.difference)}, from {phrases.interval(range)}"
}

// The dot is filled if the interval is clear of zero. A faint bar is there to compare others with.
pub view IntervalBar(found: Estimate?, axis: Scale, is_faint: Bool = false) {
  <svg class="interval" class.faint={is_faint} role="img" aria-label={description(found)}>
    for i, tick in axis.ticks key i {
      x = "{axis.position(tick)}%"
      <line class="grid" class.zero={tick == 0.0} x1={x} x2={x} y1="0" y2="100%"/>
    }
    if found is some(it) {
      if it.interval is some(range) {
        <line
          class="range"
          x1="{axis.position(range.low)}%"
          x2="{axis.position(range.high)}%"
          y1="50%"
          y2="50%"
        />
      }
      <circle
        class.clear={it.verdict().is_clear()}
        cx="{axis.position(it.difference)}%"
        cy="50%"
        r="5"
      />
    }
  </svg>
}

pub view Ticks(axis: Scale) {
  <svg class="ticks" aria-hidden="true">
    for i, tick in axis.ticks key i {
      <text x="{axis.position(tick)}%" y="13">{tick_label(tick)}</text>
    }
  </svg>
}
