// When a dish may be deleted. The server refuses by this rule, and the page offers "Delete…" by it.

pub type ReasonToKeep = rated | ordered

// A dish that has a reason to be kept can only be taken off the menu.
pub fn reason_to_keep(rating_count: Int, was_ordered: Bool) -> ReasonToKeep? {
  if rating_count > 0 { return :rated }
  if was_ordered { :ordered } else { none }
}
