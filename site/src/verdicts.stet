// Gives and takes back verdicts, and tells the forester what has happened.
import widgets/toasts
import ./desk
import ./rules/oddity { Oddity }
import ./rules/plot { Plot }
import ./rules/review { Decision, Verdict }
import ./rules/wording

// Restarting takes the last toast away, so that only the newest verdict offers its Undo.
pub action give(plot: Plot, oddity: Oddity, decision: Decision) {
  restart if running

  verdict = Verdict { plot: plot.name, oddity, decision }
  desk.give(verdict)
  index = desk.verdicts.size - 1
  var news = "Tree {plot.trees[oddity.tree].tag}: {wording.decision(plot, decision)}"
  if is_still_queued(verdict) { news += ". It still looks odd, so it’s in the queue." }
  if await toasts.show_with_button(news, "Undo", duration: 6s) { desk.withdraw(index, verdict) }
}

fn is_still_queued(verdict: Verdict) -> Bool {
  plot = desk.plot_index(verdict) else return false
  desk.queue.any(case => case.place() == (plot, verdict.oddity.tree))
}

pub fn withdraw(index: Size) {
  verdict = copy desk.verdicts.get(index) else return
  give.stop()
  desk.withdraw(index, verdict)
  plot = desk.plots[desk.plot_index(verdict) else return]
  toasts.show("The verdict on tree {plot.trees[verdict.oddity.tree].tag} was taken back.")
}

pub fn undo() {
  if not desk.verdicts.is_empty() { withdraw(desk.verdicts.size - 1) }
}
