// Takes the visits that a forester pastes, and says what it makes of them before anything changes.
import icons { Icon }
import uploads
import widgets/dialog
import widgets/toasts
import ../desk
import ../rules/carry_over { gains }
import ../rules/inventory { plots_of }
import ../rules/paste { Paste }
import ../rules/plot { Plot }
import ../rules/sample
import ../rules/thin_visits { thin_visits }
import ../rules/wording
import ../verdicts

const max_problems_shown = 4
const example = "plot,row,tree,2024,2025,2026\nA,1,1,9.2,12.4,14.5\nA,1,2,8.1,10.9,dead"

// `draft` belongs to the caller, so that it's still there if the dialog is closed by accident.
pub view PasteDialog(edit draft: Text, on.load, on.close) {
  live pasted = paste.read(@draft)
  live is_ready = @pasted.problems.is_empty() and not @pasted.records.is_empty()

  action open(files: List<File>) {
    restart if running

    if await Files.read_bytes(files.first() else return) is some(bytes) {
      @draft = decode(bytes)
    } else {
      toasts.show("That file couldn’t be read.", kind: :error)
    }
  }

  fn cancel() {
    @draft = ""
    on.close()
  }

  fn load() {
    verdicts.give.stop()
    if desk.load(@draft) { on.load() } else { verdicts.tell_of_other_tab() }
  }

  <dialog.Dialog class="paste" aria-label="Your visits" on.close={on.close()}>
    <form on.submit={load()}>
      <h2>"Paste your visits"</h2>
      <Instructions/>
      <uploads.DropZone on.files={open(value)}>
        <textarea
          aria-label="Visits"
          autofocus
          wrap="off"
          spellcheck="false"
          placeholder={example}
          value={edit @draft}
        ></textarea>
      </uploads.DropZone>
      <div class="findings" role="status">
        if @is_ready {
          <Summary pasted={@pasted} plots={plots_of(@pasted)}/>
        }
        <Problems pasted={@pasted}/>
      </div>
      <footer>
        <uploads.FileButton accept=".csv,.tsv,.txt" multiple={false} on.files={open(value)}>
          <Icon name={icons.file_up}/>
          "Open a file"
        </uploads.FileButton>
        <button type="button" class="ghost sample" on.click={@draft = sample.text}>
          "Use the sample"
        </button>
        <button type="button" on.click={cancel()}>"Cancel"</button>
        <button class="primary" disabled={not @is_ready}>"Check these visits"</button>
      </footer>
    </form>
  </dialog.Dialog>
}

view Instructions() {
  <p class="muted">
    "Copy the cells from a spreadsheet, with their headings: "
    <b>"plot"</b> ", "
    <b>"row"</b> ", "
    <b>"tree"</b>
    ", and then either a column of diameters in cm for each visit, or "
    <b>"date"</b>
    " and "
    <b>"DBH"</b>
    ". Portuguese headings, CAP and decimal commas work too. Write “dead” or “morta” for a dead tree. "
    "For volumes, add "
    <b>"height"</b>
    " in m, with its date if each visit has a column, and "
    <b>"plot area"</b>
    " in m². Nothing leaves this browser."
  </p>
}

view Summary(pasted: Paste, plots: List<Plot>) {
  trees = plots.sum(plot => plot.trees.size).with_noun("tree", "trees")
  measurements = pasted.records.size.with_noun("measurement", "measurements")
  kept = desk.verdicts_kept_by(plots)
  lost = desk.verdicts.size - kept.size

  <p>"Found {measurements} of {trees} in {plots.size.with_noun("plot", "plots")}."</p>
  <figure class="read-columns">
    <figcaption>"These columns are read:"</figcaption>
    <ul>
      for place, column in pasted.read_columns key place {
        <li><b>"“{pasted.titles[column.index]}”"</b> " as {wording.read_as(column)}"</li>
      }
    </ul>
  </figure>
  if not pasted.unused_columns.is_empty() {
    <p class="warning">"These columns aren’t used: {pasted.unused_columns.join(", ")}."</p>
  }
  if not pasted.rough_visits.is_empty() {
    <p class="warning">
      "Only the year is read from these, so they count as 1 July: {pasted.rough_visits.join(", ")}. "
      "To give a date, write it by itself, as in “DAP 17/03/2025”."
    </p>
  }
  if pasted.other_statuses.size > 0 {
    statuses = pasted.other_statuses.map(
      (status, count) => "“{status}” ({count.with_noun("line", "lines")})"
    )
    <p class="warning">"These statuses aren’t taken as dead: {statuses.join(", ")}."</p>
  }
  if not pasted.unusable_heights.is_empty() {
    <p class="warning">
      "These heights aren’t numbers from 1.3 to 70 m, so they’re kept but not used: "
      "{wording.by_line(pasted.unusable_heights)}."
    </p>
  }
  if not pasted.stray_heights.is_empty() {
    <p class="warning">
      "These heights have neither a size nor a dead mark beside them, so they aren’t read: "
      "{wording.by_line(pasted.stray_heights)}."
    </p>
  }
  for warning in plots.filter_map(wording.area_warning) {
    <p class="warning">{warning}</p>
  }
  for visit in plots.flat_map(thin_visits) key (visit.plot, visit.date) {
    <p class="warning">{wording.thin_visit(visit)}</p>
  }
  for gain in gains(kept, desk.judged, plots) key gain.plot {
    <p class="warning">{wording.gain(gain)}</p>
  }
  if not kept.is_empty() {
    <p>"{kept.size.with_noun("verdict", "verdicts")} will be kept."</p>
  }
  if lost > 0 {
    <p class="danger">
      "{lost.with_noun("verdict", "verdicts")} will be lost, in plots that have changed or gone."
    </p>
  }
}

view Problems(pasted: Paste) {
  shown = min(pasted.problems.size, max_problems_shown)

  for problem in pasted.problems[..shown] key problem.line {
    <p class="danger">"Line {problem.line}: {problem.message}"</p>
  }
  if pasted.problems.size > shown {
    <p class="danger">"In all, {pasted.problems.size} lines can’t be read."</p>
  }
}

// Excel in Brazil often saves CSV in Latin-1, where each byte is a character.
fn decode(bytes: [u8]) -> Text {
  if bytes.utf8() is some(text) { return text }
  bytes.map(byte => "{Char(byte)}").join("")
}
