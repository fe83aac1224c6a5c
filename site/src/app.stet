// The page's frame.
import icons { Icon }
import site
import widgets/dialog
import widgets/toasts
import ./editing
import ./state
import ./views/bill_form { BillForm }
import ./views/bills_screen { BillsScreen }
import ./views/overview { Overview }

const config = site.Config { base: "./" }

view Page() {
  <div class="app">
    <header class="top-bar">
      <h1><Icon name={icons.hourglass}/>"Pay Now or Wait"</h1>
      <div class="tools">
        <button
          class="ghost icon"
          aria-label="Undo last change"
          disabled={not state.can_undo}
          on.click={state.undo_last()}
        >
          <Icon name={icons.undo_2}/>
        </button>
        <button
          class="ghost icon"
          aria-label="Redo"
          disabled={not state.can_redo}
          on.click={state.redo_last()}
        >
          <Icon name={icons.redo_2}/>
        </button>
      </div>
    </header>
    <main>
      <Overview/>
      <BillsScreen/>
    </main>
    <OpenForm/>
    <dialog.ConfirmDialog/>
    <toasts.ToastList/>
  </div>
}

view OpenForm() {
  form = editing.form else return

  match form {
    :bill(draft) => <BillForm start={draft}/>
  }
}
