// The names of places, trains and drivers, which people type in more than one way.
import unicode

// Returns a known name that differs only in its capitals or spaces, if there is one, so that
// "market  cross" isn't counted apart from "Market Cross".
pub fn spelled_as(typed: Str, known: [Text]) -> Text {
  tidy = unicode.trim(typed).words().list().join(" ")
  if known.has(tidy) { return tidy }
  known.first_where(name => unicode.equals_no_case(name, tidy)) else tidy
}

expect spelled_as(" market  cross ", ["Mill", "Market Cross"]) == "Market Cross"
expect spelled_as(" New  Yard", ["Mill"]) == "New Yard"

test "a name is the same whatever its kind of space, and however its accents are encoded" {
  spellings: List<Text> = [
    "Gare d'\u{e9}t\u{e9}",
    "Gare\u{a0}d'\u{e9}t\u{e9}",
    "gare \u{3000}d'\u{e9}t\u{e9}",
    "GARE D'E\u{301}TE\u{301}",
  ]
  for known in spellings {
    for typed in spellings { expect spelled_as(typed, ["Gare d'ete", known]) == known }
  }
}
