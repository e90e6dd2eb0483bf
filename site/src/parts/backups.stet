// Backing the register up, restoring it and starting afresh.
import browser
import icons { Icon }
import json
import time { Date }
import uploads
import widgets/dialog
import widgets/menus { MenuItem }
import widgets/toasts
import ../calendar
import ../office
import ../rules/register { Change, Register }
import ../rules/sample
import ../unreadable { Unread }

const replaced = "Replaced the register."
const no_room = "There's no room to keep the unreadable register"

const no_room_detail =
  "This browser can only save the new register if the text that can't be read goes. "
    + "Download that first if you may need it, since Undo won't bring it back."

// A question about losing unreadable text. Unlike `dialog.confirm`, it offers the download.
data Question { title: Text, detail: Text, accept: Text, texts: List<Unread> }

var asking: Question? = none
var has_agreed = false

pub view RegisterMenu() {
  var is_restoring = false

  <menus.Menu class="ghost icon" aria-label="Backups and more" data-tip="Backups and more">
    view label() { <Icon name={icons.ellipsis}/> }
    if not office.is_unreadable {
      <MenuItem on.click={download(json.encode(office.book))}>"Download a backup"</MenuItem>
    }
    for at, one in unreadable.kept {
      name = name_of(at, unreadable.kept)
      <MenuItem on.click={download(one.text)}>"Download {name}"</MenuItem>
      <MenuItem on.click={discard(one, name)}>"Discard {name}"</MenuItem>
    }
    <MenuItem on.click={@is_restoring = true}>"Restore a backup"</MenuItem>
    <MenuItem on.click={replace_with(sample.as_of(calendar.today), "the sample")}>
      "Load the sample"
    </MenuItem>
    <MenuItem on.click={start_empty()}>"Empty the register"</MenuItem>
  </menus.Menu>
  if @is_restoring { <RestoreDialog on.close={@is_restoring = false}/> }
  if @asking is some(question) { <LossDialog question={question}/> }
}

// Says so whenever what's on show isn't the office's own saved register.
pub view Banner() {
  if office.has_save_failed {
    <div class="alert danger" role="alert">
      "This browser couldn't save your changes. Download a backup before you close the page."
    </div>
  } else if office.is_unreadable {
    <div class="alert danger row" role="alert">
      "The saved register can't be read, so this is the sample."
      <button class="small" on.click={download(office.saved_text())}>
        "Download what was saved"
      </button>
    </div>
  } else if office.book.is_sample {
    <div class="sample row screen-only">
      <span>"This is a sample register, to try things on."</span>
      <button class="link" on.click={start_empty()}>"Start your own"</button>
      <button
        class="link"
        on.click={office.make(:adopt_sample, "It's your register now.", office.book)}
      >
        "Keep this one"
      </button>
    </div>
  }
}

view RestoreDialog(on.close) {
  var is_refused = false

  action restore(files: List<File>) {
    skip if running

    file = files.first() else return
    if await Files.read_text(file) is some(text) and Register.parse(text) is some(found) {
      replace_with(found, "a backup of {found.suppliers.size.with_noun("supplier", "suppliers")}")
      await on.close()
    } else {
      @is_refused = true
    }
  }

  <dialog.Dialog aria-label="Restore a backup" on.close={on.close()}>
    <div class="stack">
      <h2>"Restore a backup"</h2>
      <uploads.DropZone class="empty" on.files={restore(value)}>
        <p>"Drop a backup here."</p>
        <uploads.FileButton accept=".json" multiple={false} on.files={restore(value)}>
          "Choose a file"
        </uploads.FileButton>
      </uploads.DropZone>
      if @is_refused {
        <p class="alert danger" role="alert">
          "That isn't a backup, or it's damaged. Nothing was changed."
        </p>
      }
      <footer class="row"><button class="end" on.click={on.close()}>"Close"</button></footer>
    </div>
  </dialog.Dialog>
}

view LossDialog(question: Question) {
  <dialog.AlertDialog aria-label={question.title} on.close={answer(false)}>
    <div class="stack">
      <h2>{question.title}</h2>
      <p>{question.detail}</p>
      <div class="row">
        for at, one in question.texts {
          <button on.click={download(one.text)}>"Download {name_of(at, question.texts)}"</button>
        }
      </div>
      <footer class="row">
        <button class="end" on.click={answer(false)}>"Cancel"</button>
        <button class="danger" on.click={answer(true)}>{question.accept}</button>
      </footer>
    </div>
  </dialog.AlertDialog>
}

fn answer(agrees: Bool) {
  @has_agreed = agrees
  @asking = none
}

pub fn agrees_to_lose(texts: [Unread], title: Text, detail: Text, accept: Text) -> Bool {
  @asking = Question { title, detail, accept, texts }
  await until @asking is none
  @has_agreed
}

fn name_of(at: Int, texts: [Unread]) -> Text {
  if texts.size == 1 { "the unreadable register" } else { "unreadable register {at + 1}" }
}

action discard(one: Unread, name: Text) {
  skip if running

  texts: List<Unread> = [one]
  detail = "That frees its room in this browser, and can't be undone."
  if not await agrees_to_lose(texts, "Discard {name}?", detail, "Discard") { return }
  unreadable.discard(texts) catch refusal {
    office.show_refusal(refusal, :deletion)
    return
  }

  toasts.show("Discarded {name}.")
}

fn download(text: Str) {
  Files.download(File([text], "supplier-register-{Date.from_day_number(calendar.today)}.json"))
}

fn start_empty() { replace_with(Register.empty(), "an empty one") }

action replace_with(other: Register, what: Text) {
  skip if running

  seen = copy office.book
  detail = "All of its suppliers, documents, requirements and bookings will go."
  title = "Replace this register with {what}?"
  if not await dialog.confirm(title, detail, accept: "Replace", is_destructive: true) { return }

  change = Change.replace_all(other)
  texts = office.texts_in_the_way(other)
  {
    if texts.is_empty() {
      office.make(change, replaced, seen)
    } else if await agrees_to_lose(texts, no_room, no_room_detail, "Discard and replace") {
      office.make_in_place_of(texts, change, replaced, seen)
    }
  } catch refusal {
    office.show_refusal(refusal, :deletion)
  }
}
