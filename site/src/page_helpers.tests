// Ways to read the page back. In a test today is March 1, 2027, so the job that's first proposed
// runs from March 15 to 26.
import test_tabs { BrowserTab, css }

// The names under Cleared, Waived and Blocked.
pub fn board(tab: BrowserTab) -> List<Text> {
  ["cleared", "waived", "blocked"].map(
    verdict => tab.texts(css(".group[data-verdict={verdict}] .name")).join(", ")
  )
}

pub fn gaps_of(tab: BrowserTab, supplier: Str) -> List<Text> {
  tab.texts(css("article[aria-label='{supplier}'] .gap p"))
}
