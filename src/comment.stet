pub type Mark = Text where not it.is_empty()

// How a comment is written. With no `end`, it runs to the end of its line. Comments don't nest.
pub data Comment { start: Mark, end: Mark? = none }
