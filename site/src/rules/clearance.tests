import ./fixtures { days, document, firm, waiver }
import ./money { Amount }

fn liability(minimum: Amount) -> Need { Need { requirement: "liability", minimum } }

fn checklists() -> List<Checklist> {
  [
    Checklist { id: "all", scope: :every_job, name: "Every job", needs: [liability(1)] },
    Checklist {
      id: "roofing",
      scope: :work,
      name: "Roofing",
      needs: [liability(2), Need { requirement: "license" }],
    },
    Checklist { id: "office", scope: :site, name: "Office" },
    Checklist { id: "lab", scope: :site, name: "Lab", needs: [liability(5)] },
  ]
}

fn roofing_at(site: Str) -> Job { Job { work: "roofing", site, span: days(10, 20) } }

fn verdict_at(site: Str, supplier: Supplier) -> Verdict {
  assess(supplier, checklists(), roofing_at(site)).verdict
}

test "a site's stricter minimum applies there, and nowhere else" {
  roofer = firm([document("liability", days(0, 30), 2), document("license", days(0, 30))])
  expect verdict_at("office", roofer) == :cleared
  expect verdict_at("lab", roofer) == :blocked
}

test "a supplier is waived only if every gap is excused" {
  documents = [document("liability", days(0, 30), 2), document("license", days(0, 15))]
  expect verdict_at("office", firm(documents, [waiver("license", days(16, 20))])) == :waived
  expect verdict_at("office", firm(documents, [waiver("license", days(16, 19))])) == :blocked
  expect verdict_at("lab", firm(documents, [waiver("license", days(0, 30))])) == :blocked
}

test "only suppliers that do the work are assessed" {
  roofer = Supplier { id: "roofer", name: "Roofer", checklists: ["roofing"] }
  caterer = Supplier { id: "caterer", name: "Caterer", checklists: ["catering", "lab"] }
  assessed = assess_all([caterer, roofer], checklists(), roofing_at("lab"))
  expect assessed.map(it => it.supplier.name) == ["Roofer"]
}
