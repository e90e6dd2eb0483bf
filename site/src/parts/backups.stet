// The register's menu, for backing it up, restoring it and starting afresh.
import icons { Icon }
import json
import uploads
import widgets/dialog
import widgets/menus { MenuItem }
import ../calendar
import ../office
import ../rules/changes { Change }
import ../rules/reader
import ../rules/register { Register }
import ../rules/sample
import ./downloads { download }
import ./unreadable_texts { LossQuestion, UnreadableItems, agrees_to_lose }

const replaced = "Replaced the register."
const no_room = "There's no room to keep the unreadable register"

const no_room_detail =
  "This browser can only save the new register if the text that can't be read goes. "
    + "Download that first if you may need it, since Undo won't bring it back."

pub view RegisterMenu() {
  var is_restoring = false

  <menus.Menu class="ghost icon" aria-label="Backups and more" data-tip="Backups and more">
    view label() { <Icon name={icons.ellipsis}/> }
    if not office.is_unreadable {
      <MenuItem on.click={download(json.encode(office.book))}>"Download a backup"</MenuItem>
    }
    <UnreadableItems/>
    <MenuItem on.click={@is_restoring = true}>"Restore a backup"</MenuItem>
    <MenuItem on.click={replace_with(sample.as_of(calendar.today), "the sample")}>
      "Load the sample"
    </MenuItem>
    <MenuItem on.click={start_empty()}>"Empty the register"</MenuItem>
  </menus.Menu>
  if @is_restoring { <RestoreDialog on.close={@is_restoring = false}/> }
  <LossQuestion/>
}

view RestoreDialog(on.close) {
  var is_refused = false

  action restore(files: List<File>) {
    skip if running

    file = files.first() else return
    if await Files.read_text(file) is some(text) and reader.parse(text) is some(found) {
      replace_with(found, "a backup of {found.suppliers.size.with_noun("supplier", "suppliers")}")
      await on.close()
    } else {
      @is_refused = true
    }
  }

  <dialog.Dialog aria-label="Restore a backup" on.close={on.close()}>
    <div class="stack">
      <h2>"Restore a backup"</h2>
      <uploads.DropZone class="empty" on.files={restore(value)}>
        <p>"Drop a backup here."</p>
        <uploads.FileButton accept=".json" multiple={false} on.files={restore(value)}>
          "Choose a file"
        </uploads.FileButton>
      </uploads.DropZone>
      if @is_refused {
        <p class="alert danger" role="alert">
          "That isn't a backup, or it's damaged. Nothing was changed."
        </p>
      }
      <footer class="row"><button class="end" on.click={on.close()}>"Close"</button></footer>
    </div>
  </dialog.Dialog>
}

pub fn start_empty() { replace_with(Register.empty(), "an empty one") }

action replace_with(other: Register, what: Text) {
  skip if running

  seen = copy office.book
  detail = "All of its suppliers, documents, requirements and bookings will go."
  title = "Replace this register with {what}?"
  if not await dialog.confirm(title, detail, accept: "Replace", is_destructive: true) { return }

  change = Change.replace_all(other)
  texts = office.texts_in_the_way(other)
  {
    if texts.is_empty() {
      office.make(change, replaced, seen)
    } else if await agrees_to_lose(texts, no_room, no_room_detail, "Discard and replace") {
      office.make_in_place_of(texts, change, replaced, seen)
    }
  } catch refusal {
    office.show_refusal(refusal, :deletion)
  }
}
