// The drafted messages, one for each supplier that owes paperwork.
import icons { Icon }
import locale
import widgets/tabs
import widgets/toasts
import ../frame { Frame }
import ../notice
import ../office
import ../proposal
import ../rules/letters { Letter }
import ../rules/wording

live drafted = {
  var all = letters.write_all(office.book, notice.ahead, proposal.ticked_job)
  locale.sort_by(edit all, it => it.supplier.name)
  all
}

view Messages(edit to: Text = "") at "/messages" in Frame {
  live shown = @drafted.get(@drafted.find_where(it => it.supplier.id == @to) else 0)

  <title>"Messages · Supplier Register"</title>
  <header>
    <hgroup>
      <h1>"Messages"</h1>
      <p>"One draft for each supplier with paperwork that's missing or about to expire."</p>
    </hgroup>
  </header>
  <Settings/>
  if @shown is some(letter) {
    <div class="mail">
      <tabs.Tabs
        id="letters"
        class="recipients"
        aria-label="Suppliers"
        is_vertical={true}
        items={@drafted}
        selected={letter}
        on.select={@to = value.supplier.id}
      >
        view label(one) {
          <span class="name">{one.supplier.name}</span>
          <span class="badge">{one.item_count.with_noun("item", "items")}</span>
        }
      </tabs.Tabs>
      <tabs.Panel id="letters"><LetterSheet letter={letter}/></tabs.Panel>
    </div>
  } else {
    <div class="empty"><Icon name={icons.mail_check}/><p>"There's nobody to chase."</p></div>
  }
}

view Settings() {
  <div class="card row settings">
    <label class="inline">
      "Expiring within"
      <select value={notice.days} on.change={notice.set_days(value)}>
        for days in notice.choices { <option value="{days}">{wording.day_count(days)}</option> }
      </select>
    </label>
    if proposal.job is some(job) {
      <label>
        <input
          type="checkbox"
          checked={proposal.ticked_job is not none}
          on.change={proposal.set_ticked(if checked { job } else { none })}
        />
        "Include the proposed job: {wording.job_title(job, office.book)}"
      </label>
    }
  </div>
}

view LetterSheet(letter: Letter) {
  live supplier = letter.supplier

  action copy_body() {
    skip if running

    if await Clipboard.write(letter.body) {
      toasts.show("Copied the message.", kind: :success)
    } else {
      toasts.show("This browser wouldn't copy it. Select the text instead.", kind: :error)
    }
  }

  <article class="card">
    <header class="row">
      <div>
        <h2>{letter.subject}</h2>
        <p class="muted">
          if @supplier.email == "" { "No email address is on file" } else { "To {@supplier.email}" }
        </p>
      </div>
      <div class="row end screen-only">
        <button on.click={copy_body()}><Icon name={icons.clipboard_copy}/>"Copy"</button>
        <a
          class="button primary"
          href="mailto:{@supplier.email}?subject={letter.subject}&body={letter.body.replace("\n", "\r\n")}"
        >
          <Icon name={icons.send}/>"Open in mail"
        </a>
      </div>
    </header>
    <p class="letter">{letter.body}</p>
  </article>
}
