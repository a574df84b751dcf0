// The treatment's effect after the exclusions, beside the unfiltered one.
import ../lab
import ../rules/analysis { Stage }
import ../words/numbers { cell_count, counted, p_value, percent, signed }
import ../words/phrases
import ./intervals { IntervalBar, Ticks, effect_axis }
import ./links { tint }

pub view Effect() {
  live pooled = lab.findings.filtered.pooled(lab.survey.ledger.kept, lab.contrast)
  live axis =
    effect_axis([lab.findings.unfiltered.estimate, lab.findings.filtered.estimate, @pooled])

  <section class="panel" id="effect" aria-label="The treatment effect">
    <header>
      <h2>"The effect"</h2>
      <div class="note contrast">
        <TreatmentPicker
          label="Treated group"
          chosen={lab.contrast.treated}
          on.pick={lab.compare(lab.contrast.with_treated(value))}
        />
        "minus"
        <TreatmentPicker
          label="Control group"
          chosen={lab.contrast.control}
          on.pick={lab.compare(lab.contrast.with_control(value))}
        />
      </div>
    </header>
    <div class="sides">
      <Side stage={:unfiltered}/>
      <Side stage={:filtered} aria-live="polite"/>
    </div>
    if lab.overview is some(all) {
      <p class="note" id="adjustment">
        "Adjusted by {phrases.holm(lab.study, lab.contrast.control, all.m)}. The verdicts and intervals here aren't adjusted."
      </p>
    }
    <div class="forest">
      <span>{phrases.stage(:unfiltered)}</span>
      <IntervalBar found={lab.findings.unfiltered.estimate} axis={@axis} is_faint={true}/>
      <strong>{phrases.stage(:filtered)}</strong>
      <IntervalBar found={lab.findings.filtered.estimate} axis={@axis}/>
      <span>"Pooled (wrong)"</span>
      <IntervalBar found={@pooled} axis={@axis} is_faint={true}/>
      <span></span>
      <Ticks axis={@axis}/>
    </div>
    if @pooled?.interval is some(range) {
      used = lab.findings.filtered.cells_used(lab.survey.ledger.kept, lab.contrast)
      <p class="note" id="pooled">
        "A difference is clear if its bar misses zero. "
        "Pooling all {cell_count(used.size)} would give {p_value(range.p)}. But cells that share a dish and a day aren't independent, so n counts days."
      </p>
    }
  </section>
}

view TreatmentPicker(label: Str, chosen: Size, on.pick: Size) {
  <select class={tint(chosen)} aria-label={label} value={chosen} on.change={on.pick(value)}>
    for i, name in lab.study.treatments key i { <option value="{i}">{name}</option> }
  </select>
}

view Side(stage: Stage, ...div) {
  found = lab.findings.at(stage)

  <div class="side" id={stage.name} ...>
    <h3>{phrases.stage(stage)}</h3>
    <p class="difference">
      if found.estimate is some(it) {
        "{signed(it.difference)} " <small>{lab.study.unit}</small>
      } else {
        "None"
      }
    </p>
    <p class="verdict">{phrases.verdict(found.verdict())}</p>
    <ul>
      if found.relative_difference() is some(fraction) {
        <li>
          "{percent(fraction.abs())} {if fraction < 0.0 { "below" } else { "above" }} {lab.study.treatments[lab.contrast.control]}"
        </li>
      }
      if found.estimate?.interval is some(range) {
        <li>"95% CI {phrases.interval(range)}"</li>
      } else {
        <li class="reason">{phrases.why_untestable(found)}</li>
      }
      <li>
        <strong class="n">"n = {counted(found.sample_size(), "day", "days")}"</strong>
        if found.estimate?.interval is some(range) { ", {p_value(range.p)}" }
      </li>
      if lab.overview is some(all) {
        adjusted = all.row_of(lab.contrast.treated).adjustment.at(stage)
        <li class="adjusted">{phrases.adjusted_p(adjusted)}</li>
      }
    </ul>
  </div>
}
