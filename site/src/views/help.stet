import widgets/dialog
import widgets/shortcuts
import ../commands

pub view Help() {
  <dialog.Dialog class="help" aria-label="How it works" on.close={commands.close_help()}>
    <h2>"How it works"</h2>
    <ul>
      <li>
        "Each day's balance is the last one, plus what customers pay, minus payroll and bills."
      </li>
      <li>
        "A date is "
        <b>"safe"</b>
        " if no payroll is short, no day is overdrawn, and your cushion is left from then on."
      </li>
      <li>
        "Bills with no verdict count on their suggested dates, and those move to fit around your verdicts."
      </li>
      <li>"Suggestions avoid lateness first, and then catch what discounts they can."</li>
      <li>
        "Plan ahead sets where the forecast ends. A payroll past that blocks nothing, but you're warned if it would be short."
      </li>
    </ul>
    <h3>"Keys"</h3>
    <shortcuts.Sheet commands={commands.available}/>
    <footer><button on.click={commands.close_help()}>"Close"</button></footer>
  </dialog.Dialog>
}
