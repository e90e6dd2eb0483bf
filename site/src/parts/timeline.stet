// A bar for each need, cut wherever its standing changes.
import ../office
import ../rules/clearance { Finding }
import ../rules/coverage { Stretch }
import ../rules/money
import ../rules/wording

// `children` are the labels along the top.
pub view Timeline(findings: [Finding], children: view()) {
  if findings.is_empty() { return }

  <div class="timeline">
    <div class="axis" aria-hidden="true">children()</div>
    for finding in findings key finding.need.requirement {
      name = office.book.requirement(finding.need.requirement).name
      <span class="label">{wording.need(name, finding.need.minimum)}</span>
      <div class="bar" role="group" aria-label={name}>
        for stretch in finding.stretches key stretch.span.first {
          words = "{wording.dates(stretch.span)}: {describe(stretch)}"
          <span
            role="img"
            aria-label={words}
            data-tip={words}
            data-verdict={stretch.standing.verdict}
            style.flex-grow="{stretch.span.day_count()}"
          ></span>
        }
      </div>
    }
  </div>
}

pub view Legend() {
  <p class="legend">
    <span data-verdict="cleared">"Document"</span>
    <span data-verdict="waived">"Waiver"</span>
    <span data-verdict="blocked">"Gap"</span>
  </p>
}

fn describe(stretch: Stretch) -> Text {
  standing = stretch.standing
  if standing.waiver is some(waiver) { return "waived by {waiver.approver}" }
  document = standing.document else return "no document"
  if standing.verdict == :blocked { return "only {money.show(document.amount)}" }
  if document.reference.is_empty() { "covered" } else { "covered by {document.reference}" }
}
