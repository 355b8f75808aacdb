// The names of places, trains and drivers, which people type in more than one way.
import unicode

// Two names are the same if they differ only in their capitals, their spacing or how their accents
// are encoded, so that "market  cross" isn't counted apart from "Market Cross".
pub fn key_of(name: Str) -> Text { unicode.name_key(tidied(name)) }

// The names that are in use. They're indexed, since an import looks up thousands.
pub type Spellings { exact: Set<Text> = Set(), first: Map<Text, Text> = Map() }
  claim every name_key, name in @first { key_of(name) == name_key }

pub fn Spellings.of(known: [Text]) -> Spellings {
  var spellings = Spellings {}
  for name in known {
    spellings.exact.add(name)
    _ = spellings.first.get_or_insert(key_of(name), name)
  }

  spellings
}

// Returns the spelling that's in use for this name. If it has none, this one is in use from now on.
pub fn Spellings.adopt(edit self, name: Str) -> Text {
  claim key_of(result) == key_of(name)

  if @exact.has(name) { return name }
  @first.get_or_insert(key_of(name), name)
}

pub fn spelled_as(typed: Str, known: [Text]) -> Text {
  tidy = tidied(typed)
  if known.has(tidy) { return tidy }
  var spellings = Spellings.of(known)
  spellings.adopt(tidy)
}

fn tidied(name: Str) -> Text { unicode.words(name).join(" ") }

expect spelled_as(" market  cross ", ["Mill", "Market Cross"]) == "Market Cross"
expect spelled_as(" New  Yard", ["Mill"]) == "New Yard"

test "a name is the same whatever its kind of space, and however its accents are encoded" {
  spellings: List<Text> = [
    "Gare d'\u{e9}t\u{e9}",
    "Gare\u{a0}d'\u{e9}t\u{e9}",
    "gare \u{3000}d'\u{e9}t\u{e9}",
    "GARE D'E\u{301}TE\u{301}",
  ]
  for known in spellings {
    for typed in spellings { expect spelled_as(typed, ["Gare d'ete", known]) == known }
  }
}

test "a new name keeps its first spelling, and two that are both in use stay apart" {
  var spellings = Spellings.of(["Quay", "quay"])
  typed: List<Text> = ["new yard", "New Yard", "quay", "QUAY"]
  expect typed.map(name => spellings.adopt(name)) == ["new yard", "new yard", "quay", "Quay"]
}
