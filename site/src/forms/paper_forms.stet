// The forms for a supplier's papers, which are its documents and waivers. They're drawn by the
// frame, since the card that opens one may move to another column meanwhile.
import page
import ../office
import ../rules/drafts { DocumentDraft, WaiverDraft }
import ../rules/needs { Id }
import ../rules/spans { Span }
import ../rules/suppliers { Document, Supplier, Waiver }
import ./date_fields { DateFields }
import ./form_dialog { FormDialog }

type Form = document(DocumentDraft) | waiver(WaiverDraft)

var open: (Supplier, Form)? = none

// The dates and the amount are left blank, since they have to come from the document itself.
pub fn add_document(supplier: Supplier, requirement: Str = "") {
  @open = (supplier, :document(DocumentDraft { id: page.uuid(), requirement }))
}

pub fn add_waiver(supplier: Supplier, requirement: Str = "", span: Span? = none) {
  (first, last) = (span?.first_date(), span?.last_date())
  @open = (supplier, :waiver(WaiverDraft { id: page.uuid(), requirement, first, last }))
}

pub fn edit_document(supplier: Supplier, document: Document) {
  @open = (supplier, :document(DocumentDraft.of(document)))
}

pub fn edit_waiver(supplier: Supplier, waiver: Waiver) {
  @open = (supplier, :waiver(WaiverDraft.of(waiver)))
}

pub view PaperForms() {
  match @open {
    some((supplier, :document(start))) => <DocumentForm supplier={supplier} start={start}/>
    some((supplier, :waiver(start))) => <WaiverForm supplier={supplier} start={start}/>
    none => {}
  }
}

view DocumentForm(supplier: Supplier, start: DocumentDraft) {
  var draft = start
  live is_insurance =
    office.book.requirements.any(it => it.id == @draft.requirement and it.kind == :insurance)

  <FormDialog
    title="Document from {supplier.name}"
    is_edited={@draft != start}
    news="Saved the document."
    read_form={() => :put_document(supplier.id, @draft.finish(office.book))}
    on.close={@open = none}
  >
    <RequirementField chosen={edit @draft.requirement}/>
    <DateFields first={edit @draft.first} last={edit @draft.last}/>
    if @is_insurance {
      <label>
        "Coverage" <input placeholder="Such as 2,000,000 or 2m" value={edit @draft.amount}/>
      </label>
    }
    <label>
      "Policy or certificate number" <input placeholder="Optional" value={edit @draft.reference}/>
    </label>
  </FormDialog>
}

view WaiverForm(supplier: Supplier, start: WaiverDraft) {
  var draft = start

  <FormDialog
    title="Waiver for {supplier.name}"
    is_edited={@draft != start}
    news="Saved the waiver."
    read_form={() => :put_waiver(supplier.id, @draft.finish(office.book))}
    on.close={@open = none}
  >
    <p class="muted">"It excuses this one requirement, on these dates only, for any job."</p>
    <RequirementField chosen={edit @draft.requirement}/>
    <DateFields first={edit @draft.first} last={edit @draft.last}/>
    <label>"Reason" <input value={edit @draft.reason}/></label>
    <label>"Approved by" <input value={edit @draft.approver}/></label>
  </FormDialog>
}

view RequirementField(edit chosen: Id) {
  <label>
    "Requirement"
    <select value={edit @chosen}>
      <option value="">"Choose one"</option>
      for requirement in office.book.requirements {
        <option value={requirement.id}>{requirement.name}</option>
      }
    </select>
    if office.book.requirements.is_empty() {
      <small>"There are none yet. Add them under Requirements."</small>
    }
  </label>
}
