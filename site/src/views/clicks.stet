// A move puts a new card or button under the pointer, so the second half of a double click would
// make a move that nobody chose.
pub fn is_single(click: PointerEvent) -> Bool { click.click_count <= 1 }
