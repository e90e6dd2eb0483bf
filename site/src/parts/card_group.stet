// Cards under a heading that counts them.
import ../rules/coverage { Verdict }

// It has the color of `verdict`, and is gray if there's none.
pub view CardGroup(
  title: Str,
  meaning: Str,
  count: Int,
  verdict: Verdict?,
  icon: view(),
  children: view(),
) {
  <div class="group" role="group" aria-label={title} data-verdict={verdict?.name}>
    <header>
      icon()
      <h2>{title}</h2>
      <small>{meaning}</small>
      <span class="count">"{count}"</span>
    </header>
    children()
  </div>
}

pub view NoCards(children: view()) { <p class="nobody">children()</p> }
