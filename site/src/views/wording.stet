// Phrases that several views use.

pub fn people(count: Int) -> Text { count.with_noun("person", "people") }
pub fn seats(count: Int) -> Text { count.with_noun("seat", "seats") }
