// Where staff keep the sorts of paperwork, the kinds of work and the sites.
import icons { Icon }
import page
import ../forms/requirement_forms { ChecklistForm, RequirementForm }
import ../frame { Frame }
import ../office
import ../parts/row_buttons { DeleteButton, EditButton }
import ../rules/losses
import ../rules/needs { Checklist, Requirement, Scope }
import ../rules/wording

view Requirements() at "/requirements" in Frame {
  <title>"Requirements · Supplier Register"</title>
  <header>
    <hgroup>
      <h1>"Requirements"</h1>
      <p>
        "A job needs all that's listed for every job, for its kind of work and for its site. Where amounts differ, the highest applies."
      </p>
    </hgroup>
  </header>
  <div class="layout">
    <RequirementList/>
    <div class="stack">
      <Checklists scope={:every_job} title="Always"/>
      <Checklists scope={:work} title="Kinds of work" adds="Add kind of work"/>
      <Checklists scope={:site} title="Sites" adds="Add site"/>
    </div>
  </div>
}

// Staff know a requirement as a sort of paperwork.
view RequirementList() {
  var editing: Requirement? = none

  <div class="card" id="paperwork">
    <header class="row">
      <h2>"Paperwork"</h2>
      <button
        class="small end"
        on.click={@editing = Requirement { id: page.uuid(), name: "", kind: :insurance }}
      >
        <Icon name={icons.plus}/>"Add paperwork"
      </button>
    </header>
    <ul class="list" tabindex="-1">
      for requirement in office.book.requirements {
        <li>
          <Icon name={if requirement.kind == :insurance { icons.shield } else { icons.award }}/>
          <div><strong>{requirement.name}</strong><small>{requirement.kind.label}</small></div>
          <EditButton name={requirement.name} on.click={@editing = requirement}/>
          <DeleteButton name={requirement.name} on.click={delete_requirement(requirement)}/>
        </li>
      }
      if office.book.requirements.is_empty() {
        <li class="muted">"Start here, with each policy or certificate that you ask for."</li>
      }
    </ul>
  </div>
  if @editing is some(start) {
    <RequirementForm key={start.id} start={start} on.close={@editing = none}/>
  }
}

view Checklists(scope: Scope, title: Str, adds: Str? = none) {
  var editing: Checklist? = none
  live listed = office.book.checklists_for(scope)

  <div class="card" data-scope={scope}>
    <header class="row">
      <h2>{title}</h2>
      if adds is some(label) {
        <button
          class="small end"
          on.click={@editing = Checklist { id: page.uuid(), scope, name: "" }}
        >
          <Icon name={icons.plus}/>{label}
        </button>
      }
    </header>
    <ul class="list" tabindex="-1">
      for checklist in @listed {
        <ChecklistRow checklist={checklist} on.edit={@editing = checklist}/>
      }
      if @listed.is_empty() { <li class="muted">"There are none yet."</li> }
    </ul>
  </div>
  if @editing is some(start) {
    <ChecklistForm key={start.id} start={start} on.close={@editing = none}/>
  }
}

view ChecklistRow(checklist: Checklist, on.edit) {
  <li>
    <div class="row">
      <strong class="checklist-name">{checklist.name}</strong>
      for need in checklist.needs {
        requirement = office.book.requirement(need.requirement)
        <span class="badge" class.primary={requirement.kind == :insurance}>
          {wording.need(requirement.name, need.minimum)}
        </span>
      }
      if checklist.needs.is_empty() { <span class="muted">"No needs of its own"</span> }
    </div>
    <EditButton name={checklist.name} on.click={on.edit()}/>
    if checklist.scope != :every_job {
      <DeleteButton name={checklist.name} on.click={delete_checklist(checklist)}/>
    }
  </li>
}

fn delete_requirement(requirement: Requirement) {
  loss = losses.taken_by(:remove_requirement(requirement.id), office.book)
  (documents, waivers) = (loss.documents.size, loss.waivers.size)
  lost =
    "{documents.with_noun("document", "documents")} and {waivers.with_noun("waiver", "waivers")}"
  detail = "No job will need it any more. {lost} will go with it."
  office.remove(:remove_requirement(requirement.id), requirement.name, detail)
}

fn delete_checklist(checklist: Checklist) {
  detail = "It will be taken off each supplier. Their documents will stay."
  office.remove(:remove_checklist(checklist.id), checklist.name, detail)
}
