// Each exclusion in turn, with the conclusion that it left behind.
import icons { Icon }
import ../drawing/scale { Scale }
import ../lab
import ../rules/comparison { Comparison }
import ../rules/exclusion { Exclusion }
import ../state/reasons
import ../words/numbers { cell_count, signed }
import ../words/phrases
import ./dated { Dated }
import ./intervals { IntervalBar, Ticks, effect_axis }
import ./range_form { RangeForm }

pub view Trail() {
  live estimates = lab.findings.steps.map(step => step.comparison.estimate)
  live axis = effect_axis(@estimates + [lab.findings.unfiltered.estimate])

  <section class="panel" id="trail" tabindex="-1">
    <header>
      <h2>"What each exclusion did"</h2>
      <p class="note" id="totals">
        "{cell_count(lab.survey.ledger.removed_count())} excluded, {lab.survey.ledger.kept.size.with_commas()} kept"
      </p>
    </header>
    <div>
      <ol>
        <li class="step">
          <div class="what">
            <span class="order"></span>
            <p>
              <strong>"Everything measured "</strong>
              <span class="note">{cell_count(lab.study.cells.size)}</span>
            </p>
          </div>
          <Outcome found={lab.findings.unfiltered} axis={@axis} is_faint={true}/>
        </li>
        for at, step in lab.findings.steps key at {
          entry = lab.survey.ledger.entries.get(at) else continue
          <li class="step">
            <Description
              order={at + 1}
              exclusion={entry.exclusion}
              removed={entry.removed.size}
              is_lopsided={not step.tilts.is_empty()}
            />
            <Outcome found={step.comparison} axis={@axis}/>
          </li>
        }
      </ol>
      <div class="step axis"><span class="what"></span><Ticks axis={@axis}/></div>
    </div>
    if lab.exclusions.is_empty() {
      <p class="note">
        "Nothing is excluded yet. Each exclusion will get a row here, with a place for your reason."
      </p>
    }
    <RangeForm key={lab.source.title()}/>
  </section>
}

view Description(order: Int, exclusion: Exclusion, removed: Int, is_lopsided: Bool) {
  <div class="what">
    <span class="order">"{order}"</span>
    <p>
      <strong><Dated text="{phrases.filter(lab.study, exclusion.filter)} "/></strong>
      <span class="note">{cell_count(removed)}</span>
      if is_lopsided { " " <span class="badge warning">"lopsided"</span> }
    </p>
    <div class="controls">
      <input
        aria-label="Reason for exclusion {order}"
        placeholder="Why? This goes in the record."
        value={reasons.shown_for(exclusion)}
        on.input={reasons.hold(exclusion.filter, value)}
        on.change={reasons.save()}
        on.blur={reasons.save()}
      />
      // The next row moves up under the pointer, so a double click mustn't take that one too.
      <button
        class="ghost small"
        aria-label="Put back exclusion {order}"
        on.click={if event.click_count < 2 { lab.put_back(exclusion.filter) }}
      >
        <Icon name={icons.rotate_ccw}/>"Put back"
      </button>
    </div>
  </div>
}

view Outcome(found: Comparison, axis: Scale, is_faint: Bool = false) {
  <IntervalBar found={found.estimate} axis={axis} is_faint={is_faint}/>
  <p class="outcome">
    <strong>"{phrases.verdict(found.verdict())} "</strong>
    if found.estimate is some(it) { "{signed(it.difference)}, " }
    "n = {found.sample_size()}"
  </p>
}
