// The small buttons beside a record. `name` tells one record's from another's.
import icons { Icon }

pub view EditButton(name: Str, on.click) {
  <button
    class="ghost icon small screen-only"
    aria-label="Edit {name}"
    data-tip="Edit"
    on.click={on.click()}
  >
    <Icon name={icons.pencil}/>
  </button>
}

pub view DeleteButton(name: Str, on.click) {
  <button
    class="ghost icon small screen-only"
    aria-label="Delete {name}"
    data-tip="Delete"
    on.click={on.click()}
  >
    <Icon name={icons.trash_2}/>
  </button>
}
