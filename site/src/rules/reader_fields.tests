// Damages a saved register one field at a time. The fields are found by walking its JSON, so one
// that's added later is tried too.
import json { Node, Tree }
import ./fixtures { booking, days }
import ./reader
import ./register { Register }
import ./sample

// Ironwood has a waiver, so this has every sort of record.
fn office() -> Register {
  book = sample.as_of(20_000)
  Register {
    ..book,
    suppliers: book.suppliers.filter(it => it.id == "ironwood"),
    bookings: [booking("PO-1", "ironwood", "lab", days(1, 2))],
  }
}

fn saved() -> Tree { json.parse(json.encode(office())).tree() }

// `within` is the path to the object that has the field.
data Field { within: List<Text>, name: Text }

fn Field.path(self) -> List<Str> { @within.map(step => step[..]) + [@name[..]] }

fn fields_of(node: Node, within: List<Text> = []) -> List<Field> {
  var found = List<Field>()
  for member in node.as_object() else json.no_members {
    found.push(Field { within, name: member.name })
    found += fields_of(member.value, within + ["{member.name}"])
  }

  for at, item in (node.as_list() else json.no_items).list() {
    found += fields_of(item, within + ["{at}"])
  }

  found
}

test "a misspelled field is refused at any depth, in place of the right one or beside it" {
  is_beside = each(false, true)
  whole = saved()
  for field in fields_of(whole.root()) {
    var damaged = copy whole
    value = damaged.remove_at(field.path()) else panic("the field is there")
    if is_beside { expect damaged.put_at(field.path(), value) }
    expect damaged.put_at(Field { ..field, name: "{field.name}x" }.path(), value)
    expect reader.parse(damaged.json()) is none
  }
}

// Without one of these, all that's asked of each supplier is the same, and it holds no more. An
// older register has no `bookings`.
const harmless: List<Text> = [
  "is_sample", "contact", "email", "documents", "amount", "reference", "waivers", "bookings",
]

test "a field can be left out just if that weakens no requirement" {
  whole = saved()
  for field in fields_of(whole.root()) {
    var damaged = copy whole
    expect damaged.remove_at(field.path()) is not none
    expect (field, reader.parse(damaged.json()) is not none) == (field, harmless.has(field.name))
  }
}

test "nor can any other be null" {
  whole = saved()
  for field in fields_of(whole.root()).filter(it => not harmless.has(it.name)) {
    var damaged = copy whole
    expect damaged.put_at(field.path(), :null)
    expect reader.parse(damaged.json()) is none
  }
}

test "a second minimum can't override the first" {
  twice = each(`"minimum":5000000,"minimum":0`, `"minimum":0,"minimum":5000000`)
  expect reader.parse(saved().json().replace(`"minimum":5000000`, twice)) is none
}

test "spacing and the order of fields make no difference" {
  var moved = saved()
  for field in fields_of(saved().root()) {
    value = moved.remove_at(field.path()) else panic("the field is there")
    expect moved.put_at(field.path(), value)
    expect reader.parse(json.pretty(moved.json(), "\t")) == office()
  }
}
