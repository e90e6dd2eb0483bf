// What an office asks of its suppliers, and how several lists of that are combined.
import ./money { Amount }

pub type Id = Text

pub table Kind | label: Str {
  insurance    | "Insurance"
  certificate  | "Certificate"
}

// A sort of paperwork, such as general liability insurance. Only insurance has amounts, so a
// certificate's are always 0.
pub data Requirement { key id: Id, name: Text, kind: Kind }

// A requirement as it's asked for, with the least coverage that will do.
pub data Need { key requirement: Id, minimum: Amount = 0 }

pub type Scope = every_job | work | site

// What one kind of work, one site or every job needs.
pub data Checklist { key id: Id, scope: Scope, name: Text, needs: List<Need> = [] }

pub spec fn is_as_strict(need: Need, other: Need) -> Bool {
  need.requirement == other.requirement and need.minimum >= other.minimum
}

// Returns one need for each requirement. Where they differ, the stricter applies.
pub fn strictest(asked: [Need]) -> List<Need> {
  // Nothing is dropped or weakened.
  claim every need in asked {
    any kept in result { is_as_strict(kept, need) }
  }

  // Nothing is made up or repeated.
  claim every kept in result { asked.has(kept) }
  claim every later in 0..result.size {
    every earlier in 0..later { result[earlier].requirement != result[later].requirement }
  }

  var combined = List<Need>()
  for need in asked {
    if combined.find_where(kept => kept.requirement == need.requirement) is some(at) {
      if need.minimum > combined[at].minimum { combined[at] = need }
    } else {
      combined.push(need)
    }
  }

  combined
}

test "the higher minimum wins, whichever comes first" {
  low = Need { requirement: "liability", minimum: 1 }
  high = Need { requirement: "liability", minimum: 5 }
  license = Need { requirement: "license" }
  expect strictest([low, license, high, license]) == [high, license]
  expect strictest([high, low]) == [high]
  expect strictest([]).is_empty()
}
