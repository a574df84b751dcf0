import ../lab
import ../rules/analysis { Stage }
import ../rules/variation { Level, Share }
import ../words/numbers { percent }
import ../words/phrases

table heading(level: Level) -> Str {
  :treatment => "Treatments"
  :day       => "Days"
  :dish      => "Dishes"
  :cell      => "Cells"
}

table meaning(level: Level) -> Str {
  :treatment => "one against the other"
  :day       => "within a treatment"
  :dish      => "within a day"
  :cell      => "within a dish"
}

pub view Levels() {
  live before = variation.divide(lab.findings.unfiltered, lab.study.cells, lab.contrast)
  live after = variation.divide(lab.findings.filtered, lab.survey.ledger.kept, lab.contrast)

  <section class="panel" id="levels">
    <header>
      <h2>"Where the variation lives"</h2>
      <p class="note">"Shares of the weighted sum of squares, among the cells that are compared"</p>
    </header>
    <Bar stage={:unfiltered} shares={@before}/>
    <Bar stage={:filtered} shares={@after}/>
    <dl>
      for i, share in @after key i {
        <div class="level-{share.level.name}">
          <dt>
            <strong>"{heading(share.level)} "</strong>
            <span class="note">{meaning(share.level)}</span>
          </dt>
          <dd>
            {percent(share.fraction)}
            if not lab.exclusions.is_empty() and @before.get(i) is some(earlier) {
              <span class="note">" was {percent(earlier.fraction)}"</span>
            }
          </dd>
        </div>
      }
    </dl>
    <p class="note" id="weights">
      "Cells are weighed as they are for the effect. Each treatment on each compared day has equal weight, shared equally among its dishes, and a dish's weight is shared equally among its cells."
    </p>
  </section>
}

view Bar(stage: Stage, shares: List<Share>) {
  <div class="division">
    <span>{phrases.stage(stage)}</span>
    <div class="bar">
      for share in shares {
        tip = "{heading(share.level)}: {percent(share.fraction)}"
        <i
          class="level-{share.level.name}"
          role="img"
          aria-label={tip}
          data-tip={tip}
          style.width="{100.0 * share.fraction}%"
        >
          if share.fraction > 0.15 { {heading(share.level)} }
        </i>
      }
      if shares.is_empty() { <p class="note">"There's no variation to divide."</p> }
    </div>
  </div>
}
