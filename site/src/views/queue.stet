// The list of oddities, beside the one that's open.
import icons { Icon }
import ../desk { Case }
import ../rules/plot { Plot }
import ../rules/wording
import ./case_file { CaseFile }

// The children say where to go next, once the queue is clear.
pub view Queue(children: view()) {
  if desk.current is some(case) {
    <div class="workbench">
      <CaseList/>
      <CaseFile plot={desk.reviews[case.plot].cleaned} oddity={case.oddity}/>
    </div>
  } else {
    <div class="all-clear">
      <span class="emblem"><Icon name={icons.trees}/></span>
      <h2>"The queue is clear"</h2>
      <p>
        if desk.verdicts.is_empty() {
          "Nothing in these visits looks implausible."
        } else {
          "Every odd tree has a verdict."
        }
      </p>
      <div class="next-steps">children()</div>
    </div>
  }
}

view CaseList() {
  task follow_open_case {
    restart on desk.current

    Window.scroll_into_view("open-case")
  }

  <nav class="cases" aria-label="Odd trees">
    for index, plot in desk.plots key plot.name {
      cases = desk.queue.filter(case => case.plot == index)
      if cases.is_empty() { continue }
      <h2>"Plot {plot.name}"</h2>
      <ul>
        for case in cases key case.oddity.tree { <li><CaseButton plot={plot} case={case}/></li> }
      </ul>
    }
  </nav>
}

view CaseButton(plot: Plot, case: Case) {
  <button
    id={if desk.current == case { "open-case" } else { none }}
    class="plain"
    aria-current={desk.current == case}
    on.click={desk.open(case)}
  >
    <span class="tree-tag" class.odd={desk.current == case}>
      {plot.trees[case.oddity.tree].tag}
    </span>
    <span class="symptom">" {wording.symptom(case.oddity)} "</span>
    <small>{plot.visits[case.oddity.visit].label}</small>
  </button>
}
