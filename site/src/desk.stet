// The page's state. Only the pasted text, the verdicts and the form factor are saved, and the rest
// follows from them.
import json { Json }
import storage
import ./rules/carry_over { carried_over }
import ./rules/editions { Edition }
import ./rules/inventory { plots_in }
import ./rules/oddity { Oddity }
import ./rules/paste { Problem }
import ./rules/plot { Plot }
import ./rules/reopen { Reopened, judged_plots, reopen }
import ./rules/review { Review, Verdict, can_withdraw }
import ./rules/sample
import ./rules/stems { FormFactor, usual_form_factor }

data Saved {
  text: Text,
  verdicts: List<Verdict> = [],
  edition: Int = 1,
  form_factor: FormFactor = usual_form_factor,
}

Saved is Json

fn Saved.made_by(self) -> Edition { Edition.numbered(@edition) }

// This is none unless an earlier edition of the page saved it.
fn Saved.reopened(self) -> Reopened? {
  if @made_by() is :current { none } else { reopen(@text, @verdicts, @made_by()) }
}

// An oddity, and the index of the plot that it's in.
pub data Case { plot: Size, oddity: Oddity }

pub fn Case.place(self) -> (Size, Size) { (@plot, @oddity.tree) }

live saved = storage.slot(
  "trees-that-shrank",
  Saved { text: sample.text, edition: Edition.current.number },
  area: :unsent,
  shows_notice: false,
)

pub live text = @saved.value.text
pub live form_factor = @saved.value.form_factor

pub live is_unreadable = @saved.is_unreadable
pub live is_unsaved = @saved.has_failed
pub live is_sample = @text == sample.text or @text == sample.earlier_text
pub live reopened = @saved.value.reopened()
pub live verdicts = @reopened?.kept else @saved.value.verdicts
pub live plots = read_plots(@text)

// Why the saved text is refused, though an earlier version of the page took it.
pub live refusal: Problem? = if @plots.is_empty() {
  paste.read(@text).problems.first()
} else {
  none
}

pub live can_undo = @refusal is none and not @verdicts.is_empty()
pub live reviews = @plots.map(plot => Review(plot, @verdicts))
pub live queue = cases_in(@reviews)
pub live awaiting_count = @reviews.sum(review => review.awaiting_count())

// Once the tree at this place has left the queue, the next one takes its turn.
var place: (Size, Size) = (0, 0)
pub live position = @queue.find_where(case => case.place() >= @place) else 0
pub live current: Case? = @queue.get(@position)

fn cases_in(all: [Review]) -> List<Case> {
  var cases = List<Case>()
  for plot, review in all { cases += review.queue().map(oddity => Case { plot, oddity }) }
  cases
}

pub fn open(case: Case) { @place = case.place() }

pub fn step(by: Int) {
  if not @queue.is_empty() { open(@queue[(@position + by).floor_mod(@queue.size)]) }
}

pub fn plot_index(verdict: Verdict) -> Size? { @plots.find_where(plot => verdict.fits(plot)) }

// Every paste and verdict is saved by this. A frozen tab misses what others save, and what she
// decided there may not hold for the newer work. So then it only catches up, and returns false.
fn save(pasted: Str, given: [Verdict]) -> Bool {
  shown = copy @saved.value
  @saved.change(newest => {
    if newest != shown { return false }
    newest = Saved { ..newest, text: pasted, verdicts: given, edition: Edition.current.number }
    true
  })
}

// This suits any work, so it goes into the newest, and leaves older work to be reopened as it was.
pub fn set_form_factor(chosen: FormFactor) { @saved.change(newest => newest.form_factor = chosen) }

pub fn give(verdict: Verdict) -> Bool {
  if not save(@text, @verdicts + [verdict]) { return false }
  turn_to(verdict)
  true
}

// The verdict is named as well as its index, since the list may change while a toast offers Undo.
pub fn withdraw(index: Size, verdict: Verdict) -> Bool {
  if @verdicts.get(index) != verdict or not can_withdraw(@verdicts, index) { return false }
  if not save(@text, @verdicts[..index] + @verdicts[index + 1..]) { return false }
  turn_to(verdict)
  true
}

fn turn_to(verdict: Verdict) {
  @place = (plot_index(verdict) else return, verdict.oddity.tree)
}

// Text that's now refused still gives the records that she judged, so mending one plot doesn't cost
// her the others.
pub live judged = if @refusal is none {
  @plots
} else {
  judged_plots(@text, @saved.value.made_by())
}

// The verdicts that would outlast a paste of these plots.
pub fn verdicts_kept_by(after: [Plot]) -> List<Verdict> { carried_over(@verdicts, @judged, after) }

pub fn load(pasted: Str) -> Bool {
  if not save(pasted, verdicts_kept_by(read_plots(pasted))) { return false }
  @place = (0, 0)
  true
}

fn read_plots(pasted: Str) -> List<Plot> { plots_in(paste.read(pasted)) }
