// One oddity, with the evidence about it and the verdicts that can be given.
import icons { Icon }
import ../desk
import ../rules/explain { Explanation, explain }
import ../rules/oddity { Oddity }
import ../rules/plot { Plot }
import ../rules/review { Decision, Review }
import ../rules/wording
import ../verdicts
import ./exhibits { Exhibits }

pub view CaseFile(review: Review, oddity: Oddity) {
  live plot = review.cleaned
  live explanations = explain(review, oddity)
  var picked: Size = 0

  <article class="case-file">
    <header>
      <p class="eyebrow">
        "Plot {@plot.name} · Row {@plot.trees[oddity.tree].row} · {desk.position + 1} of {desk.queue.size}"
      </p>
      <h2>{wording.headline(@plot, oddity)}</h2>
      <p class="evidence">"{wording.evidence(@plot, oddity)}."</p>
    </header>
    <div class="judgment">
      <fieldset class="explanations">
        <legend>"Explanations, best fit first"</legend>
        for index, explanation in @explanations key index {
          <Choice
            plot={@plot}
            explanation={explanation}
            is_picked={index == @picked}
            on.pick={@picked = index}
          />
        }
      </fieldset>
      <VerdictButtons plot={@plot} oddity={oddity} picked={@explanations.get(@picked)}/>
    </div>
    <Exhibits plot={@plot} oddity={oddity} repair={@explanations.get(@picked)?.repair}/>
  </article>
}

view Choice(plot: Plot, explanation: Explanation, is_picked: Bool, on.pick) {
  <label class="explanation" class.unlikely={explanation.fit < 0.01}>
    <input type="radio" name="explanation" checked={is_picked} on.change={on.pick()}/>
    <strong>{wording.repair_title(plot, explanation.repair)}</strong>
    <span class="fit">{percent(explanation.fit)}</span>
    <span class="fit-bar"><span style.width="{explanation.fit * 100.0}%"></span></span>
    if is_picked {
      <span class="effect">
        "{wording.repair_effect(plot, explanation.repair)} {outcome(explanation)}"
      </span>
    }
  </label>
}

view VerdictButtons(plot: Plot, oddity: Oddity, picked: Explanation?) {
  live is_convincing = picked?.is_convincing(plot) else false

  fn decide(decision: Decision) { verdicts.give(plot, oddity, decision) }

  <div class="verdict-buttons">
    if picked is some(explanation) {
      <button
        class="accept"
        class.primary={@is_convincing}
        on.click={decide(:repair(explanation.repair))}
      >
        <Icon name={icons.check}/>
        "Accept this repair"
      </button>
    }
    <button class.primary={not @is_convincing} on.click={decide(:remeasure)}>
      <Icon name={icons.ruler}/>
      "Order remeasurement"
    </button>
    if oddity.sign is not :written_twice(..) {
      <button on.click={decide(:keep)}>"Keep as it is"</button>
    }
  </div>
}

// A fit never reads as certain or impossible, since the true cause may not have been tried.
fn percent(fit: F64) -> Text {
  if fit > 0.99 { return ">99%" }
  if fit < 0.01 { "<1%" } else { "{(fit * 100.0).to_fixed(0)}%" }
}

fn outcome(explanation: Explanation) -> Text {
  cleared = explanation.cleared.with_noun("tree", "trees")
  left = explanation.left_odd.with_noun("tree", "trees")
  if explanation.left_odd == 0 { return "That clears {cleared}." }
  if explanation.cleared == 0 { return "That leaves {left} looking odd." }
  "That clears {cleared}, but leaves {left} looking odd."
}
