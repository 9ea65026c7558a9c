import icons { Icon }
import widgets/tabs
import widgets/toasts
import ./desk
import ./keys
import ./rules/reopen { Reopened }
import ./verdicts
import ./views/field_list { FieldList }
import ./views/growth_report { GrowthReport }
import ./views/paste_dialog { PasteDialog }
import ./views/queue { Queue }
import ./views/records_table { RecordsTable }
import ./views/verdict_log { VerdictLog }

table Section | title: Str {
  queue       | "Queue"
  records     | "Records"
  growth      | "Growth"
  field_list  | "Field list"
  verdicts    | "Verdicts"
}

var section = Section.queue
var is_pasting = false
var draft = ""

// Her own visits are offered again, so that she can add to them.
fn start_pasting() {
  if @draft.is_empty() and not desk.is_sample { @draft = desk.text }
  @is_pasting = true
}

// A draft that she hasn't changed is dropped, since another tab may add to the visits.
fn put_draft_aside() {
  if @draft == desk.text { @draft = "" }
  @is_pasting = false
}

fn finish_pasting() {
  @draft = ""
  @section = :queue
  @is_pasting = false
}

view Page() {
  <div class="page" on.keydown={if @section is :queue { keys.press(event) }}>
    <Masthead/>
    <main>
      <StorageWarning/>
      <ReadingWarning/>
      if desk.reopened is some(reopened) { <ReworkedWarning reopened={reopened}/> }
      if desk.refusal is none { <Sections/> }
    </main>
    if @is_pasting {
      <PasteDialog draft={edit @draft} on.load={finish_pasting()} on.close={put_draft_aside()}/>
    }
    <toasts.ToastList/>
  </div>
}

view Sections() {
  <tabs.Tabs
    id="sections"
    aria-label="Sections"
    items={Section.all}
    selected={@section}
    on.select={@section = value}
  >
    view label(tab) { <TabLabel tab={tab}/> }
  </tabs.Tabs>
  <tabs.Panel id="sections">
    match @section {
      :queue => <Queue><NextSteps/></Queue>
      :records => <RecordsTable/>
      :growth => <GrowthReport/>
      :field_list => <FieldList/>
      :verdicts => <VerdictLog/>
    }
  </tabs.Panel>
}

view Masthead() {
  <header class="masthead">
    <Logo/>
    <hgroup>
      <h1>"Trees That Shrank"</h1>
      <p>"Find out why a measurement can’t be right, and put it right."</p>
    </hgroup>
    if desk.is_sample { <span class="sample-note">"Sample data"</span> }
    <button
      aria-label="Undo the last verdict"
      disabled={not desk.can_undo}
      on.click={verdicts.undo()}
    >
      <Icon name={icons.undo_2}/>
      "Undo"
    </button>
    <button class="paste-button" on.click={start_pasting()}>
      <Icon name={icons.clipboard_paste}/>"Paste visits"
    </button>
  </header>
}

view StorageWarning() {
  if desk.is_unsaved {
    <p class="alert danger" role="alert">
      "This browser couldn’t save your work. Download the results before you leave."
    </p>
  } else if desk.is_unreadable {
    <p class="alert danger" role="alert">
      "Your saved work couldn’t be read, so this is the sample."
    </p>
  }
}

view ReadingWarning() {
  lost = desk.reopened?.lost else 0

  if desk.refusal is not none or desk.reopened?.is_read_differently == true {
    <div class="alert warning reopened" role="alert">
      <p>
        "This page now reads a paste more carefully, and your saved visits "
        if desk.refusal is some(problem) {
          "can no longer be read. Line {problem.line}: {problem.message}"
        } else {
          "are read differently."
        }
        if lost > 0 { " {lost.with_noun("verdict", "verdicts")} couldn’t be kept." }
        " Your text is still here to check and mend."
      </p>
      <button on.click={start_pasting()}>"Open your text"</button>
    </div>
  }
}

view ReworkedWarning(reopened: Reopened) {
  if not reopened.reworked.is_empty() {
    numbers = reopened.reworked.map(index => "{index + 1}").join(", ")
    <p class="alert warning reopened" role="alert">
      "Repairs now start from the number as the crew wrote it, which changes what some of yours do. "
      "Check these verdicts against the records, and take back any that’s wrong: No. {numbers}."
    </p>
  }
}

view NextSteps() {
  <button class="primary" on.click={@section = :growth}>"See the revised growth"</button>
  <button on.click={@section = :records}>"See the cleaned records"</button>
  if desk.awaiting_count > 0 {
    <button on.click={@section = :field_list}>"See the crew’s list"</button>
  }
}

view TabLabel(tab: Section) {
  count = match tab {
    :queue => desk.queue.size
    :field_list => desk.awaiting_count
    :verdicts => desk.verdicts.size
    else => 0
  }

  {tab.title}
  if count > 0 { " " <span class="badge">{count}</span> }
}

view Logo() {
  <svg class="logo" viewBox="0 0 40 40" aria-hidden="true">
    <circle cx="20" cy="20" r="18"/>
    <circle cx="19" cy="21" r="12.5" stroke-dasharray="3 3.5"/>
    <circle cx="18.5" cy="21.5" r="7"/>
    <circle cx="18" cy="22" r="1.5"/>
  </svg>
}
