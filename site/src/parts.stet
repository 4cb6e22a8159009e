// Small pieces that several screens draw.
import icons { Icon }
import locale
import widgets/dialog
import ../../src/restaurants { Details }
import ../../src/rows { Money, Price }

pub fn price_text(price: Money) -> Text { locale.number(price, decimals: 2) }

pub fn total_text(prices: [Price?]) -> Text {
  known = prices.filter_map(price => price)
  total = price_text(known.sum(price => price))
  if known.size == prices.size { "Total {total}" } else { "At least {total}" }
}

// A click outside doesn't close it, since that would lose what has been typed.
pub view Modal(title: Str, on.close, children: view()) {
  <dialog.AlertDialog role="dialog" aria-label={title} on.close={on.close()}>
    <div class="stack">
      <h2>{title}</h2>
      children()
    </div>
  </dialog.AlertDialog>
}

pub view FormButtons(submit: Str, on.cancel) {
  <footer>
    <button type="button" on.click={on.cancel()}>"Cancel"</button>
    <button class="primary">{submit}</button>
  </footer>
}

// The line under a restaurant's name.
pub view PlaceFacts(details: Details) {
  <p class="facts">
    if not details.cuisine.is_blank() { <span>{details.cuisine}</span> }
    <span><Icon name={icons.footprints}/>"{details.walk_minutes} min walk"</span>
    if details.is_shut {
      <span class="badge warning">"Closed until further notice"</span>
    } else if not details.closed_on.is_empty() {
      <span>"Closed {locale.list(details.closed_on.map(day => "{day.title}s"))}"</span>
    }
  </p>
}
