// The one change that the package makes to a type's name.

import ./target { Target }

const brackets = ascii_set("(<[")

// Returns the type for a variable that holds such a value, and is assigned to.
pub fn assignable(type_name: Text?, target: Target) -> Text? {
  name = try type_name
  start = if name.find_last('*') is some(star) { star + 1 } else { 0 }
  own_words = name[start..].words().list()
  kept = own_words.filter(word => target.read_only_qualifier != word)
  if kept.size == own_words.size or name.find_in(brackets) is not none { return name }
  name[..start] + kept.join(" ")
}
