// The frame of every form. A click outside it does nothing, so a slip can't lose what's typed.
import widgets/dialog
import ../office
import ../rules/drafts { Mistake }
import ../rules/register { Change }

pub view FormDialog(title: Str, problem: Str?, children: view(), on.save, on.close) {
  <dialog.AlertDialog aria-label={title} on.close={on.close()}>
    <form on.submit={on.save()}>
      <h2>{title}</h2>
      children()
      if problem is some(message) { <p class="alert danger" role="alert">{message}</p> }
      <footer>
        <button type="button" on.click={on.close()}>"Cancel"</button>
        <button class="primary">"Save"</button>
      </footer>
    </form>
  </dialog.AlertDialog>
}

// Makes the change that a form describes. Returns what's wrong, or none if it was made.
pub fn submit(news: Str, read_form: fn() -> Change fails Mistake) -> Text? {
  change = read_form() catch mistake { return mistake.message }
  office.make(change, news) catch _ {
    return "This can't be saved, because something that it names was deleted in another tab."
  }

  none
}
