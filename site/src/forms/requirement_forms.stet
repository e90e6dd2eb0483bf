// The forms for a requirement, and for what a kind of work, a site or every job needs.
import ../office
import ../rules/drafts { ChecklistDraft }
import ../rules/needs { Checklist, Kind, Requirement }
import ./form_dialog { FormDialog }

pub view RequirementForm(start: Requirement, on.close) {
  var draft = start
  live is_new = drafts.is_new(start.name)

  <FormDialog
    title={if @is_new { "New paperwork" } else { start.name }}
    is_edited={@draft != start}
    news="Saved {@draft.name.trim()}."
    read_form={() => :put_requirement(drafts.finish_requirement(@draft, office.book))}
    on.close={on.close()}
  >
    <label>"Name" <input placeholder="Such as General liability" value={edit @draft.name}/></label>
    // The kind can't change later, since the amounts on file depend on it.
    <label>
      "Kind"
      <select disabled={not @is_new} value={edit @draft.kind}>
        for kind in Kind.all { <option value={kind.name}>{kind.label}</option> }
      </select>
    </label>
    <p class="muted">
      "Insurance has dates and an amount of coverage. A certificate has only dates."
    </p>
  </FormDialog>
}

pub view ChecklistForm(start: Checklist, on.close) {
  var untouched = ChecklistDraft.of(start, office.book)
  var draft = @untouched
  live title = if not drafts.is_new(start.name) {
    start.name
  } else if start.scope == :site {
    "New site"
  } else {
    "New kind of work"
  }

  <FormDialog
    title={@title}
    is_edited={@draft != @untouched}
    news="Saved {@draft.name.trim()}."
    read_form={() => :put_checklist(@draft.finish(office.book))}
    on.close={on.close()}
  >
    if start.scope != :every_job { <label>"Name" <input value={edit @draft.name}/></label> }
    <fieldset>
      <legend>"What it needs"</legend>
      for index, line in @draft.lines key line.requirement.id {
        <div class="pair line">
          <label>
            <input type="checkbox" checked={edit @draft.lines[index].is_needed}/>
            {line.requirement.name}
          </label>
          if line.is_needed and line.requirement.kind == :insurance {
            <input
              aria-label="Minimum for {line.requirement.name}"
              placeholder="Any amount"
              value={edit @draft.lines[index].minimum}
            />
          }
        </div>
      }
      if @draft.lines.is_empty() {
        <p class="muted">"Add some paperwork, and then you can tick it here."</p>
      }
    </fieldset>
  </FormDialog>
}
