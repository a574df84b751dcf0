// The overview, which is a forest plot of every treatment against the control.
import icons { Icon }
import widgets/menus
import ../drawing/scale { Scale }
import ../lab
import ../rules/analysis { Analysis, Stage }
import ../rules/survey { Overview, Row }
import ../words/cautions { Caution }
import ../words/numbers { counted, p_value, signed }
import ../words/phrases
import ./dated { Dated }
import ./intervals { IntervalBar, Ticks, effect_axis }
import ./links { tint }

pub view OverviewPanel(all: Overview) {
  live axis =
    effect_axis(all.rows.flat_map(row => Stage.all.map(stage => row.analysis.at(stage).estimate)))
  live said = all.rows.map(row => cautions.explain_all(lab.study, row.analysis))
  live shared = cautions.shared_titles(@said)

  <section class="panel dark" id="overview" aria-label="Overview of every treatment">
    <header>
      <h2>
        "Every treatment minus "
        <span class="control">{lab.study.treatments[lab.contrast.control]}</span>
      </h2>
      <p class="note">
        "Pick a row to compare it. Verdicts are adjusted by {phrases.holm(lab.study, lab.contrast.control, all.m)}. "
        "The 95% intervals aren't adjusted."
      </p>
    </header>
    <div class="plot">
      <ul>
        for at, row in all.rows key row.analysis.contrast.treated {
          <TreatmentRow row={row} said={@said[at]} shared={@shared} axis={@axis}/>
        }
      </ul>
      <div class="axis">
        <div class="bar"><Ticks axis={@axis}/></div>
        <span class="amount note">{phrases.difference_heading(lab.study)}</span>
      </div>
    </div>
  </section>
}

view TreatmentRow(row: Row, said: List<Caution>, shared: List<Text>, axis: Scale) {
  found = row.analysis
  name = lab.study.treatments[found.contrast.treated]

  <li class={tint(found.contrast.treated)}>
    <div class="title">
      <button
        class="plain pick"
        aria-label="Compare {name}"
        aria-pressed={found.contrast == lab.contrast}
        on.click={lab.compare(found.contrast)}
      >
        {name}
      </button>
      if not said.is_empty() {
        <Flag name={name} found={found} said={said} shared={shared}/>
      }
    </div>
    for stage in Stage.all { <Figures row={row} stage={stage} axis={axis}/> }
  </li>
}

// The warnings open over the page, since room for them in the row would move the dishes.
view Flag(name: Str, found: Analysis, said: List<Caution>, shared: List<Text>) {
  <menus.Popover class="plain flag" popup_label="Warnings for {name}">
    view label() {
      <Icon name={icons.triangle_alert}/>
      <span>
        <b>"{counted(said.size, "warning", "warnings")}: "</b>
        {cautions.own_titles_first(said, shared).join(" · ")}
      </span>
    }
    <div class="readout">
      <h3>{phrases.contrast(lab.study, found.contrast)}</h3>
      for i, caution in said key i {
        <p>
          <strong><Dated text={caution.title}/></strong>
          <span><Dated text={caution.detail}/></span>
        </p>
      }
    </div>
  </menus.Popover>
}

view Figures(row: Row, stage: Stage, axis: Scale) {
  (found, adjusted) = (row.analysis.at(stage), row.adjustment.at(stage))
  is_faint = stage == :unfiltered

  <div class="figures" class.before={is_faint}>
    <span class="stage">{phrases.stage(stage)}</span>
    <div class="bar"><IntervalBar found={found.estimate} axis={axis} is_faint={is_faint}/></div>
    <span class="amount">
      <b>{found.estimate.map(it => signed(it.difference)) else "None"}</b>
      if found.estimate?.interval is some(range) {
        " ({phrases.interval(range)})"
      } else {
        " (no interval)"
      }
    </span>
    <span class="count">"n = {found.sample_size()}"</span>
    <span class="own">{found.p_value().map(p => p_value(p)) else "no p"}</span>
    <span class="holm">{phrases.adjusted_p(adjusted)}</span>
    <b class="judgment" class.is-clear={adjusted.verdict.is_clear()}>
      {phrases.verdict(adjusted.verdict)}
    </b>
  </div>
}
