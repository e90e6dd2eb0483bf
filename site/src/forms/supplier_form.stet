// The form for a supplier's details.
import router
import text_search
import widgets/combobox { MultiSelect, Option }
import ../office
import ../rules/drafts { SupplierDraft }
import ../rules/needs { Checklist, Id }
import ../rules/suppliers { Supplier }
import ./form_dialog { FormDialog }

pub view SupplierForm(start: Supplier, on.close) {
  var draft = SupplierDraft { details: start }
  live is_new = drafts.is_new(start.name)

  <FormDialog
    title={if @is_new { "New supplier" } else { start.name }}
    is_edited={@draft.differs_from(start)}
    news="Saved {@draft.details.name.trim()}."
    read_form={() => :put_details(@draft.finish(office.book))}
    on.close={on.close()}
    on.saved={if @is_new { router.push("/suppliers/{start.id}") }}
  >
    <label>"Name" <input value={edit @draft.details.name}/></label>
    <div class="pair">
      <label>
        "Contact person" <input placeholder="Optional" value={edit @draft.details.contact}/>
      </label>
      <label>
        "Email" <input inputmode="email" placeholder="Optional" value={edit @draft.details.email}/>
      </label>
    </div>
    <Picker
      id="kinds-of-work"
      label="Work that it does"
      hint="It's only considered for these kinds of work."
      among={office.kinds_of_work}
      search={edit @draft.work_text}
      ids={edit @draft.details.checklists}
    />
    <Picker
      id="usual-sites"
      label="Usual sites"
      hint="Its messages ask for what these need. It can still be checked for any site."
      among={office.sites}
      search={edit @draft.site_text}
      ids={edit @draft.details.checklists}
    />
  </FormDialog>
}

// Chooses which of `among` are in `ids`, and leaves the other ids alone. `search` follows the
// text in the field.
view Picker(
  id: HtmlName,
  label: Str,
  hint: Str,
  among: [Checklist],
  edit search: Text,
  edit ids: List<Id>,
) {
  live options = among.map(it => Option { value: it.id, label: it.name })

  fn choose(chosen: [Option]) {
    @ids.retain(kept => not among.any(it => it.id == kept))
    @ids += chosen.map(it => it.value)
  }

  <div class="field">
    <label for={id}>{label}</label>
    <MultiSelect
      id={id}
      chosen={@options.filter(it => @ids.has(it.value))}
      options={@options.filter(it => text_search.contains(it.label, @search))}
      on.search={@search = value}
      on.change={choose(value)}
    />
    <small class="muted">{hint}</small>
  </div>
}
