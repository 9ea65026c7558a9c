import icons { Icon }
import widgets/toasts
import ./desk
import ./verdicts
import ./views/paste_dialog { PasteDialog }
import ./views/queue { Queue }

var is_pasting = false
var draft = ""

// Her own visits are offered again, so that she can add to them.
fn start_pasting() {
  if @draft.is_empty() and not desk.is_sample { @draft = desk.text }
  @is_pasting = true
}

fn finish_pasting() {
  @draft = ""
  @is_pasting = false
}

view Page() {
  <div class="page">
    <header class="masthead">
      <Logo/>
      <hgroup>
        <h1>"Trees That Shrank"</h1>
        <p>"Find out why a measurement can’t be right, and put it right."</p>
      </hgroup>
      if desk.is_sample { <span class="sample-note">"Sample data"</span> }
      <button
        aria-label="Undo the last verdict"
        disabled={desk.verdicts.is_empty()}
        on.click={verdicts.undo()}
      >
        <Icon name={icons.undo_2}/>
        "Undo"
      </button>
      <button class="paste-button" on.click={start_pasting()}>
        <Icon name={icons.clipboard_paste}/>"Paste visits"
      </button>
    </header>
    <main><Queue/></main>
    if @is_pasting {
      <PasteDialog draft={edit @draft} on.load={finish_pasting()} on.close={@is_pasting = false}/>
    }
    <toasts.ToastList/>
  </div>
}

view Logo() {
  <svg class="logo" viewBox="0 0 40 40" aria-hidden="true">
    <circle cx="20" cy="20" r="18"/>
    <circle cx="19" cy="21" r="12.5" stroke-dasharray="3 3.5"/>
    <circle cx="18.5" cy="21.5" r="7"/>
    <circle cx="18" cy="22" r="1.5"/>
  </svg>
}
