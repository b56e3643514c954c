// A click can put something else under the pointer: the next question, card or row, a dialog, or
// another room once a pick has made the panel taller. The second half of a double click would then
// press what nobody has read, so those buttons only act on the first. A key press counts as one.
pub fn is_first_click(click: PointerEvent) -> Bool { click.click_count < 2 }
