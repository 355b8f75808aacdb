// The names of places, trains and drivers, which people type in more than one way.
import unicode

// Returns a known name that differs only in its capitals, its spacing or how its accents are
// encoded, if there is one, so that "market  cross" isn't counted apart from "Market Cross".
pub fn spelled_as(typed: Str, known: [Text]) -> Text {
  tidy = tidied(typed)
  if known.has(tidy) { return tidy }
  wanted = unicode.name_key(tidy)
  known.first_where(name => unicode.name_key(tidied(name)) == wanted) else tidy
}

fn tidied(name: Str) -> Text { unicode.words(name).join(" ") }

expect spelled_as(" market  cross ", ["Mill", "Market Cross"]) == "Market Cross"
expect spelled_as(" New  Yard", ["Mill"]) == "New Yard"

test "a name is the same whatever its kind of space, and however its accents are encoded" {
  spellings: List<Text> = [
    "Gare d'\u{e9}t\u{e9}",
    "Gare\u{a0}d'\u{e9}t\u{e9}",
    "gare \u{3000}d'\u{e9}t\u{e9}",
    "GARE D'E\u{301}TE\u{301}",
  ]
  for known in spellings {
    for typed in spellings { expect spelled_as(typed, ["Gare d'ete", known]) == known }
  }
}
