// The second half of a double click would make a move that nobody chose, or undo one more.
pub fn is_single(click: PointerEvent) -> Bool { click.click_count <= 1 }
