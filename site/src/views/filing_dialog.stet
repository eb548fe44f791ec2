// Asks whether a plan that's filed while a team is away amends that team's plan or replaces it.
import widgets/dialog
import ../office { choose }
import ../words

const question = "Amend or replace the filed plan?"

pub view FilingDialog() {
  choice = office.choice else return

  <dialog.AlertDialog aria-label={question} on.close={choose(:cancel)}>
    <h2>{question}</h2>
    <p>"The home office is watching “{words.title(choice.seen.filed.plan)}”."</p>
    <p>
      <strong>"Amend"</strong>
      " it if this is the same trip. Its calls are kept, and the alarm follows the new plan."
    </p>
    <p>
      <strong>"Replace"</strong>
      " it to start a new watch. Its log of calls will be erased.{office.help_warning(choice.seen)}"
    </p>
    <footer>
      <button on.click={choose(:cancel)}>"Cancel"</button>
      <button class="danger" on.click={choose(:replace)}>"Replace"</button>
      <button class="primary" on.click={choose(:amend)}>"Amend"</button>
    </footer>
  </dialog.AlertDialog>
}
