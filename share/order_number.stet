// An order's number, which the page shows for a copy from an earlier order too.

// What a couple says at the counter. It's from the random end of the order's id.
pub fn reference(id: Str) -> Text { id[max(0, id.size - 6)..].upper_ascii() }
