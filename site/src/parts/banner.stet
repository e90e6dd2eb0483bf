// The line above every screen, which warns of a register that isn't saved, or marks the sample.
import ../office
import ./backups { start_empty }
import ./downloads { download }

pub view Banner() {
  if office.has_save_failed {
    <div class="alert danger" role="alert">
      "This browser couldn't save your changes. Download a backup before you close the page."
    </div>
  } else if office.is_unreadable {
    <div class="alert danger row" role="alert">
      "The saved register can't be read, so this is the sample."
      <button class="small" on.click={download(office.saved_text())}>
        "Download what was saved"
      </button>
    </div>
  } else if office.book.is_sample {
    <div class="sample row screen-only">
      <span>"This is a sample register, to try things on."</span>
      <button class="link" on.click={start_empty()}>"Start your own"</button>
      <button
        class="link"
        on.click={office.make(:adopt_sample, "It's your register now.", office.book)}
      >
        "Keep this one"
      </button>
    </div>
  }
}
