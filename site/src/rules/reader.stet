// Reads a register from the text that was saved or backed up.
import json
import ./consistency { is_consistent, names_nothing_deleted }
import ./register { Register }

// Returns none if the text is damaged or contradicts itself.
pub fn parse(text: Str) -> Register? {
  claim if result is some(book) { names_nothing_deleted(book) }

  found = try json.try_decode<Register>(text)
  given = json.parse(text) catch _ { return none }
  kept = json.parse(json.encode(found)) catch _ { return none }
  if has_right_fields(given.root(), kept.root()) and is_consistent(found) { found } else { none }
}

// The defaults of these fields ask for nothing, so leaving one out would weaken a requirement.
const vital_fields: List<Text> = ["needs", "minimum", "checklists"]

// The reader skips an unknown field and fills in a missing one, so this compares what it was given
// with what it kept. `json.decode_strict` would still fill one in.
fn has_right_fields(given: json.Node, kept: json.Node) -> Bool {
  match (given.value(), kept.value()) {
    (_, :missing) => false
    (:object(members), _) => members.all(it => has_right_fields(it.value, kept.at(it.name)))
      and vital_fields.all(name => given.at(name).has_value() == kept.at(name).has_value())
    (:list(items), :list(others)) => {
      var rest = copy others
      items.all(item => rest.next() is some(other) and has_right_fields(item, other))
    }
    else => true
  }
}
