// The page's state. Only the pasted text and the verdicts are saved, and the rest follows from
// them.
import json { Json }
import storage
import ./rules/carry_over { carried_over }
import ./rules/inventory { plots_in }
import ./rules/oddity { Oddity }
import ./rules/paste { Problem }
import ./rules/plot { Plot }
import ./rules/reopen { Reopened, reopen }
import ./rules/review { Review, Verdict, can_withdraw }
import ./rules/sample

// This goes up whenever the same text and verdicts could come to mean something else.
const this_edition = 2

data Saved { text: Text, verdicts: List<Verdict> = [], edition: Int = 1 }
Saved is Json

// This is none unless an earlier edition of the page saved it.
fn Saved.reopened(self) -> Reopened? {
  if @edition < this_edition { reopen(@text, @verdicts) } else { none }
}

// Every change begins with this, so that new verdicts are never saved among stale ones.
fn Saved.renew(edit self) {
  @verdicts = @reopened()?.kept else return
  @edition = this_edition
}

// An oddity, and the index of the plot that it's in.
pub data Case { plot: Size, oddity: Oddity }

pub fn Case.place(self) -> (Size, Size) { (@plot, @oddity.tree) }

live saved = storage.slot(
  "trees-that-shrank",
  Saved { text: sample.text, edition: this_edition },
  area: :unsent,
  shows_notice: false,
)

pub live text = @saved.value.text

pub live is_unreadable = @saved.is_unreadable
pub live is_unsaved = @saved.has_failed
pub live is_sample = @text == sample.text
pub live reopened = @saved.value.reopened()
pub live verdicts = @reopened?.kept else @saved.value.verdicts
pub live plots = read_plots(@text)

// Why the saved text is refused, though an earlier edition took it.
pub live refusal: Problem? = if @plots.is_empty() {
  paste.read(@text).problems.first()
} else {
  none
}

pub live reviews = @plots.map(plot => Review(plot, @verdicts))
pub live queue = cases_in(@reviews)
pub live awaiting_count = @reviews.sum(review => review.awaiting_count())

// Once the tree at this place has left the queue, the next one takes its turn.
var place: (Size, Size) = (0, 0)
pub live position = @queue.find_where(case => case.place() >= @place) else 0
pub live current: Case? = @queue.get(@position)

fn cases_in(all: [Review]) -> List<Case> {
  var cases = List<Case>()
  for plot, review in all { cases += review.queue().map(oddity => Case { plot, oddity }) }
  cases
}

pub fn open(case: Case) { @place = case.place() }

pub fn step(by: Int) {
  if not @queue.is_empty() { open(@queue[(@position + by).floor_mod(@queue.size)]) }
}

pub fn plot_index(verdict: Verdict) -> Size? { @plots.find_where(plot => verdict.fits(plot)) }

pub fn give(verdict: Verdict) {
  @saved.change(it => {
    it.renew()
    it.verdicts.push(verdict)
  })

  turn_to(verdict)
}

// The verdict is named as well as its index, since another tab may have changed the list.
pub fn withdraw(index: Size, verdict: Verdict) {
  @saved.change(it => {
    it.renew()
    if it.verdicts.get(index) == verdict and can_withdraw(it.verdicts, index) {
      _ = it.verdicts.remove(index)
    }
  })

  turn_to(verdict)
}

fn turn_to(verdict: Verdict) {
  @place = (plot_index(verdict) else return, verdict.oddity.tree)
}

pub fn load(pasted: Str) {
  after = read_plots(pasted)
  @saved.change(it => {
    it.renew()
    it.verdicts = carried_over(it.verdicts, read_plots(it.text), after)
    it.text = pasted
  })

  @place = (0, 0)
}

fn read_plots(pasted: Str) -> List<Plot> { plots_in(paste.read(pasted)) }
