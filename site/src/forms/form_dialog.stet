// The frame of every form. A click outside it does nothing, so a slip can't lose what's typed.
import router
import widgets/dialog
import ../office
import ../rules/changes { Change }
import ../rules/drafts { Mistake }
import ../rules/refusals

// Save makes the change that `read_form` gives, shows `news` and closes the form, or else says
// what's wrong. `on.saved` comes after `on.close`.
pub view FormDialog(
  title: Str,
  is_edited: Bool,
  news: Str,
  read_form: fn() -> Change fails Mistake,
  children: view(),
  on.close,
  on.saved,
) {
  var seen = office.book
  var problem: Text? = none

  fn save() {
    change = read_form() catch mistake {
      @problem = mistake.message
      return
    }

    office.make(change, news, @seen) catch refusal {
      @problem = refusals.words(refusal, :form)
      return
    }

    on.close()
    on.saved()
  }

  task guard_typing {
    run while is_edited

    await router.ask_before_leaving("Leave without saving?")
  }

  <dialog.AlertDialog aria-label={title} on.close={on.close()}>
    <form on.submit={save()}>
      <h2>{title}</h2>
      children()
      if @problem is some(message) { <p class="alert danger" role="alert">{message}</p> }
      <footer>
        <button type="button" on.click={on.close()}>"Cancel"</button>
        <button class="primary">"Save"</button>
      </footer>
    </form>
  </dialog.AlertDialog>
}
