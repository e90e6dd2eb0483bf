// The frame of every form. A click outside it does nothing, so a slip can't lose what's typed.
import router
import widgets/dialog
import ../office
import ../rules/changes { Change }
import ../rules/drafts { Mistake }
import ../rules/refusals
import ../rules/register { Register }

// `on.save` is given the register as it was when the form opened.
pub view FormDialog(
  title: Str,
  problem: Str?,
  is_edited: Bool,
  children: view(),
  on.save: Register,
  on.close,
) {
  var seen = office.book

  task guard_typing {
    run while is_edited

    await router.ask_before_leaving("Leave without saving?")
  }

  <dialog.AlertDialog aria-label={title} on.close={on.close()}>
    <form on.submit={on.save(@seen)}>
      <h2>{title}</h2>
      children()
      if problem is some(message) { <p class="alert danger" role="alert">{message}</p> }
      <footer>
        <button type="button" on.click={on.close()}>"Cancel"</button>
        <button class="primary">"Save"</button>
      </footer>
    </form>
  </dialog.AlertDialog>
}

// Makes the change that a form describes. Returns what's wrong, or none if it was made.
pub fn submit(news: Str, seen: Register, read_form: fn() -> Change fails Mistake) -> Text? {
  change = read_form() catch mistake { return mistake.message }
  office.make(change, news, seen) catch refusal { return refusals.words(refusal, :form) }
  none
}
