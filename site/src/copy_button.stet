// Copies an order as one would read it out at the counter.
import icons { Icon }
import widgets/toasts

// `dish` is none for someone who is still to choose.
pub data Serving { person: Text, dish: Text? }

pub view CopyButton(restaurant: Str, servings: [Serving]) {
  <button
    class="ghost"
    aria-label="Copy the order for {restaurant}"
    on.click={await copy_text(order_text(restaurant, servings))}
  >
    <Icon name={icons.clipboard_list}/>
    "Copy the order"
  </button>
}

fn order_text(restaurant: Str, servings: [Serving]) -> Text {
  var eaters = Map<Text, List<Text>>(), undecided = List<Text>()
  for serving in servings {
    match serving.dish {
      some(dish) => eaters.get_or_insert(dish, []).push(serving.person)
      none => undecided.push(serving.person)
    }
  }

  var text = Text(restaurant)
  for dish, names in eaters { text += "\n{names.size} × {dish} ({names.join(", ")})" }
  if not undecided.is_empty() { text += "\nStill to choose: {undecided.join(", ")}" }
  text
}

fn copy_text(text: Str) {
  if await Clipboard.write(text) {
    toasts.show("The order has been copied.", kind: :success)
  } else {
    toasts.show("Your browser didn't allow copying.", kind: :error)
  }
}
