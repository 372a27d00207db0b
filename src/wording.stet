// Puts conditions into plain words.

// As in "wind, visibility and cloud".
pub fn listed(items: [Text]) -> Text {
  last = items.size - 1
  if last < 1 { items.join("") } else { "{items[..last].join(", ")} and {items[last]}" }
}
