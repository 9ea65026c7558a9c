import icons { Icon }
import widgets/toasts
import ./desk
import ./verdicts
import ./views/queue { Queue }

view Page() {
  <div class="page">
    <header class="masthead">
      <Logo/>
      <hgroup>
        <h1>"Trees That Shrank"</h1>
        <p>"Find out why a measurement can’t be right, and put it right."</p>
      </hgroup>
      <button
        aria-label="Undo the last verdict"
        disabled={desk.verdicts.is_empty()}
        on.click={verdicts.undo()}
      >
        <Icon name={icons.undo_2}/>
        "Undo"
      </button>
    </header>
    <main><Queue/></main>
    <toasts.ToastList/>
  </div>
}

view Logo() {
  <svg class="logo" viewBox="0 0 40 40" aria-hidden="true">
    <circle cx="20" cy="20" r="18"/>
    <circle cx="19" cy="21" r="12.5" stroke-dasharray="3 3.5"/>
    <circle cx="18.5" cy="21.5" r="7"/>
    <circle cx="18" cy="22" r="1.5"/>
  </svg>
}
