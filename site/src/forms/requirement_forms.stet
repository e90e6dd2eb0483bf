// The forms for a requirement, and for what a kind of work, a site or every job needs.
import ../office
import ../rules/drafts { ChecklistDraft }
import ../rules/needs { Checklist, Kind, Requirement }
import ../rules/register { Register }
import ./form_dialog { FormDialog, submit }

pub view RequirementForm(start: Requirement, on.close) {
  var draft = start
  var problem: Text? = none
  live is_new = start.name == ""

  fn save(seen: Register) {
    @problem = submit(
      "Saved {@draft.name.trim()}.",
      seen,
      () => :put_requirement(drafts.finish_requirement(@draft, office.book)),
    )
    if @problem is none { on.close() }
  }

  <FormDialog
    title={if @is_new { "New paperwork" } else { start.name }}
    problem={@problem}
    is_edited={@draft != start}
    on.save={save(value)}
    on.close={on.close()}
  >
    <label>"Name" <input placeholder="Such as General liability" value={edit @draft.name}/></label>
    // The kind can't change later, since the amounts on file depend on it.
    <label>
      "Kind"
      <select disabled={not @is_new} value={edit @draft.kind}>
        for kind in Kind.all { <option value={kind.name}>{kind.label}</option> }
      </select>
    </label>
    <p class="muted">
      "Insurance has dates and an amount of coverage. A certificate has only dates."
    </p>
  </FormDialog>
}

pub view ChecklistForm(start: Checklist, on.close) {
  var untouched = ChecklistDraft.of(start, office.book)
  var draft = @untouched
  var problem: Text? = none
  live title = if start.name != "" {
    start.name
  } else if start.scope == :site {
    "New site"
  } else {
    "New kind of work"
  }

  fn save(seen: Register) {
    @problem =
      submit("Saved {@draft.name.trim()}.", seen, () => :put_checklist(@draft.finish(office.book)))
    if @problem is none { on.close() }
  }

  <FormDialog
    title={@title}
    problem={@problem}
    is_edited={@draft != @untouched}
    on.save={save(value)}
    on.close={on.close()}
  >
    if start.scope != :every_job { <label>"Name" <input value={edit @draft.name}/></label> }
    <fieldset>
      <legend>"What it needs"</legend>
      for index, line in @draft.lines key line.requirement.id {
        <div class="pair line">
          <label>
            <input type="checkbox" checked={edit @draft.lines[index].is_needed}/>
            {line.requirement.name}
          </label>
          if line.is_needed and line.requirement.kind == :insurance {
            <input
              aria-label="Minimum for {line.requirement.name}"
              placeholder="Any amount"
              value={edit @draft.lines[index].minimum}
            />
          }
        </div>
      }
      if @draft.lines.is_empty() {
        <p class="muted">"Add some paperwork, and then you can tick it here."</p>
      }
    </fieldset>
  </FormDialog>
}
