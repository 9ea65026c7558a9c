// Gives and takes back verdicts, and tells the forester what has happened.
import widgets/toasts
import ./desk
import ./rules/oddity { Oddity }
import ./rules/plot { Plot }
import ./rules/review { Decision, Verdict }
import ./rules/wording

// Restarting takes the last toast away, so that only the newest verdict offers its Undo.
pub action give(plot: Plot, oddity: Oddity, decision: Decision) {
  restart if running

  verdict = Verdict { plot: plot.name, oddity, decision }
  if not desk.give(verdict) { return tell_of_other_tab() }
  index = desk.verdicts.size - 1
  var news = "Tree {plot.trees[oddity.tree].tag}: {wording.decision(plot, decision)}"
  if is_still_queued(verdict) { news += ". It still looks odd, so it’s in the queue." }
  is_undone = await toasts.show_with_button(news, "Undo", duration: 6s)
  if is_undone and not desk.withdraw(index, verdict) { tell_of_other_tab() }
}

fn is_still_queued(verdict: Verdict) -> Bool {
  plot = desk.plot_index(verdict) else return false
  desk.queue.any(case => case.place() == (plot, verdict.oddity.tree))
}

pub fn withdraw(index: Size) {
  verdict = copy desk.verdicts.get(index) else return
  give.stop()
  if not desk.withdraw(index, verdict) { return tell_of_other_tab() }
  plot = desk.plots[desk.plot_index(verdict) else return]
  toasts.show("The verdict on tree {plot.trees[verdict.oddity.tree].tag} was taken back.")
}

pub fn undo() {
  if desk.can_undo { withdraw(desk.verdicts.size - 1) }
}

pub fn tell_of_other_tab() {
  toasts.show(
    "Your work has changed in another tab, so that wasn’t done. Check it, and try again.",
    kind: :warning,
  )
}
