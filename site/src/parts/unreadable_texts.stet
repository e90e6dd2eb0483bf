// Offers unreadable text for download, and asks staff before any of it is lost.
import widgets/dialog
import widgets/menus { MenuItem }
import widgets/toasts
import ../office
import ../unreadable { Unread }
import ./downloads { download }

data Question { title: Text, detail: Text, accept: Text, texts: List<Unread> }

type Exchange = asking(Question) | agreed | declined

var exchange = Exchange.declined

// Asks in the page's <LossQuestion/>, and waits for the answer. Unlike `dialog.confirm`, that
// offers each text's download.
pub fn agrees_to_lose(texts: [Unread], title: Text, detail: Text, accept: Text) -> Bool {
  @exchange = :asking(Question { title, detail, accept, texts })
  await until @exchange is not :asking(_)
  @exchange == :agreed
}

pub view LossQuestion() {
  :asking(question) = @exchange else return

  <dialog.AlertDialog aria-label={question.title} on.close={@exchange = :declined}>
    <div class="stack">
      <h2>{question.title}</h2>
      <p>{question.detail}</p>
      <div class="row">
        for at, one in question.texts {
          <button on.click={download(one.text)}>"Download {name_of(at, question.texts)}"</button>
        }
      </div>
      <footer class="row">
        <button class="end" on.click={@exchange = :declined}>"Cancel"</button>
        <button class="danger" on.click={@exchange = :agreed}>{question.accept}</button>
      </footer>
    </div>
  </dialog.AlertDialog>
}

// The menu's items for the texts that are kept.
pub view UnreadableItems() {
  for at, one in unreadable.kept {
    name = name_of(at, unreadable.kept)
    <MenuItem on.click={download(one.text)}>"Download {name}"</MenuItem>
    <MenuItem on.click={discard(one, name)}>"Discard {name}"</MenuItem>
  }
}

action discard(one: Unread, name: Text) {
  skip if running

  texts: List<Unread> = [one]
  detail = "That frees its room in this browser, and can't be undone."
  if not await agrees_to_lose(texts, "Discard {name}?", detail, "Discard") { return }
  unreadable.discard(texts) catch refusal {
    office.show_refusal(refusal, :deletion)
    return
  }

  toasts.show("Discarded {name}.")
}

fn name_of(at: Int, texts: [Unread]) -> Text {
  if texts.size == 1 { "the unreadable register" } else { "unreadable register {at + 1}" }
}
