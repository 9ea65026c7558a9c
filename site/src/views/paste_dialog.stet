// Takes the visits that a forester pastes, and says what it makes of them before anything changes.
import icons { Icon }
import uploads
import widgets/dialog
import widgets/toasts
import ../desk
import ../rules/carry_over { gains }
import ../rules/formats { long_date }
import ../rules/headings { Role }
import ../rules/inventory { plots_of }
import ../rules/paste { Paste, ReadColumn }
import ../rules/plot { Plot }
import ../rules/sample
import ../rules/warnings
import ../verdicts

const max_problems_shown = 4
const example = "plot,row,tree,2024,2025,2026\nA,1,1,9.2,12.4,14.5\nA,1,2,8.1,10.9,dead"

// `draft` belongs to the caller, so that it's still there if the dialog is closed by accident.
pub view PasteDialog(edit draft: Text, on.load, on.close) {
  live pasted = paste.read(@draft)
  live is_ready = @pasted.problems.is_empty() and not @pasted.records.is_empty()

  action open(files: List<File>) {
    restart if running

    if await Files.read_bytes(files.first() else return) is some(bytes) {
      @draft = decode(bytes)
    } else {
      toasts.show("That file couldn’t be read.", kind: :error)
    }
  }

  fn cancel() {
    @draft = ""
    on.close()
  }

  fn load() {
    verdicts.give.stop()
    if desk.load(@draft) { on.load() } else { verdicts.tell_of_other_tab() }
  }

  <dialog.Dialog class="paste" aria-label="Your visits" on.close={on.close()}>
    <form on.submit={load()}>
      <h2>"Paste your visits"</h2>
      <Instructions/>
      <uploads.DropZone on.files={open(value)}>
        <textarea
          aria-label="Visits"
          autofocus
          wrap="off"
          spellcheck="false"
          placeholder={example}
          value={edit @draft}
        ></textarea>
      </uploads.DropZone>
      <div class="findings" role="status">
        if @is_ready {
          <Summary pasted={@pasted} plots={plots_of(@pasted)}/>
        }
        <Problems pasted={@pasted}/>
      </div>
      <footer>
        <uploads.FileButton accept=".csv,.tsv,.txt" multiple={false} on.files={open(value)}>
          <Icon name={icons.file_up}/>
          "Open a file"
        </uploads.FileButton>
        <button type="button" class="ghost sample" on.click={@draft = sample.text}>
          "Use the sample"
        </button>
        <button type="button" on.click={cancel()}>"Cancel"</button>
        <button class="primary" disabled={not @is_ready}>"Check these visits"</button>
      </footer>
    </form>
  </dialog.Dialog>
}

view Instructions() {
  <p class="muted">
    "Copy the cells from a spreadsheet, with their headings: "
    <b>"plot"</b> ", "
    <b>"row"</b> ", "
    <b>"tree"</b>
    ", and then either a column of diameters in cm for each visit, or "
    <b>"date"</b>
    " and "
    <b>"DBH"</b>
    ". Portuguese headings, CAP and decimal commas work too. Write “dead” or “morta” for a dead tree. "
    "For volumes, add "
    <b>"height"</b>
    " in m, with its date if each visit has a column, and "
    <b>"plot area"</b>
    " in m². Nothing leaves this browser."
  </p>
}

view Summary(pasted: Paste, plots: List<Plot>) {
  trees = plots.sum(plot => plot.trees.size).with_noun("tree", "trees")
  measurements = pasted.records.size.with_noun("measurement", "measurements")
  kept = desk.verdicts_kept_by(plots)
  lost = desk.verdicts.size - kept.size

  <p>"Found {measurements} of {trees} in {plots.size.with_noun("plot", "plots")}."</p>
  <figure class="read-columns">
    <figcaption>"These columns are read:"</figcaption>
    <ul>
      for place, column in pasted.findings.read_columns key place {
        <li><b>"“{pasted.findings.titles[column.index]}”"</b> " as {read_as(column)}"</li>
      }
    </ul>
  </figure>
  for warning in warnings.about_paste(pasted.findings, plots, gains(kept, desk.judged, plots)) {
    <p class="warning">{warning}</p>
  }
  if not kept.is_empty() {
    <p>"{kept.size.with_noun("verdict", "verdicts")} will be kept."</p>
  }
  if lost > 0 {
    <p class="danger">
      "{lost.with_noun("verdict", "verdicts")} will be lost, in plots that have changed or gone."
    </p>
  }
}

table role_name(role: Role) -> Str {
  :known(:stand)    => "the stand"
  :known(:plot)     => "the plot"
  :known(:row)      => "the row"
  :known(:position) => "the position in the row"
  :known(:tree)     => "the tree"
  :known(:date)     => "the date"
  :known(:status)   => "the status"
  :known(:diameter) => "a diameter"
  :known(:girth)    => "a girth"
  :height           => "a height"
  :area             => "the plot’s area"
}

fn read_as(column: ReadColumn) -> Text {
  role_name(column.role) + (column.visit.map(date => ", {long_date(date)}") else "")
}

view Problems(pasted: Paste) {
  shown = min(pasted.problems.size, max_problems_shown)

  for problem in pasted.problems[..shown] key problem.line {
    <p class="danger">"Line {problem.line}: {problem.message}"</p>
  }
  if pasted.problems.size > shown {
    <p class="danger">"In all, {pasted.problems.size} lines can’t be read."</p>
  }
}

// Excel in Brazil often saves CSV in Latin-1, where each byte is a character.
fn decode(bytes: [u8]) -> Text {
  if bytes.utf8() is some(text) { return text }
  bytes.map(byte => "{Char(byte)}").join("")
}
