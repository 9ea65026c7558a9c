// One oddity, with the evidence about it and the verdicts that can be given.
import icons { Icon }
import widgets/shortcuts
import ../desk
import ../inquiry
import ../keys
import ../rules/explain { Explanation }
import ../rules/formats
import ../rules/oddity { Oddity }
import ../rules/plot { Plot }
import ../rules/wording
import ./exhibits { Exhibits }

pub view CaseFile(plot: Plot, oddity: Oddity) {
  <article class="case-file" tabindex="-1">
    <header>
      <p class="eyebrow">
        "Plot {plot.name} · Row {plot.trees[oddity.tree].row} · "
        "{desk.position + 1} of {desk.queue.size}"
      </p>
      <h2>{wording.headline(plot, oddity)}</h2>
      <p class="evidence">"{wording.evidence(plot, oddity)}."</p>
    </header>
    <div class="judgment">
      <fieldset class="explanations">
        if inquiry.explanations.any(explanation => explanation.has_opposite) {
          <legend>"Explanations"</legend>
          <p class="doubt">
            "The numbers can’t say whether to divide one visit by π or multiply the other, "
            "whatever the fits. That’s yours to judge."
          </p>
        } else {
          <legend>"Explanations, best fit first"</legend>
        }
        for index, explanation in inquiry.explanations key index {
          <Choice plot={plot} explanation={explanation} is_picked={inquiry.picked == explanation}/>
        }
      </fieldset>
      // Each case gets new buttons, so that half of a double click can't land on the next one.
      <VerdictButtons key={desk.current} plot={plot}/>
      <small class="muted">
        "Fit compares these explanations with each other, by how well they’d make the trees grow "
        "like the rest of the plot. The value could also be right."
      </small>
      <shortcuts.Sheet class="key-help" commands={keys.commands}/>
    </div>
    <Exhibits plot={plot} oddity={oddity} repair={inquiry.picked?.trial.repair}/>
  </article>
}

view Choice(plot: Plot, explanation: Explanation, is_picked: Bool) {
  trial = explanation.trial

  <label class="explanation" class.unlikely={explanation.fit < 0.01}>
    <input
      type="radio"
      name="explanation"
      checked={is_picked}
      on.change={inquiry.pick(explanation)}
    />
    <strong>{wording.repair_title(plot, trial.repair)}</strong>
    <span class="fit">{formats.percent(explanation.fit)}</span>
    <span class="fit-bar"><span style.width="{explanation.fit * 100.0}%"></span></span>
    if is_picked {
      <span class="effect">
        "{wording.repair_effect(plot, trial.repair)} {wording.outcome(trial)}"
      </span>
      if not trial.bystanders.is_empty() {
        <span class="bystanders">{wording.bystanders(plot, trial.bystanders)}</span>
      }
    }
  </label>
}

view VerdictButtons(plot: Plot) {
  live is_convincing = inquiry.picked?.is_convincing(plot) else false

  <div class="verdict-buttons">
    <button
      class="accept"
      class.primary={@is_convincing}
      disabled={inquiry.picked is none}
      on.click={inquiry.accept()}
    >
      <Icon name={icons.check}/>
      "Accept this repair"
    </button>
    <button class.primary={not @is_convincing} on.click={inquiry.order_remeasurement()}>
      <Icon name={icons.ruler}/>
      "Order remeasurement"
    </button>
    if inquiry.can_keep { <button on.click={inquiry.keep()}>"Keep as it is"</button> }
  </div>
}
