// Finds the sources that can be decided along with another, since they have the same address.
import ./address { Address }
import ./archive { Archive }
import ./gazetteer { Gazetteer }
import ./index { Index }
import ./lookup
import ./placement
import ./source { Source, SourceId }

// Whether an address can be the same as another. It needs a name, which a ditto that had nothing to
// repeat isn't, and it mustn't be unsure. With no number to come before, a word such as "opposite"
// makes it unsure wherever that stands.
pub spec fn is_definite(places: Gazetteer, reading: Address) -> Bool {
  (any part in reading.parts { part.name != "do" and part.name != "ditto" })
    and placement.is_sure_of_itself(places, reading)
    and ((any part in reading.parts { not part.numbers.is_empty() })
      or every part in reading.parts {
        places.streets.has(part.name)
          or places.houses.has(part.name)
          or not address.says_nearby(part.name)
      })
}

// Whether `other` has every name that `one` has, and gives it every number that `one` does.
pub spec fn is_within(one: Address, other: Address) -> Bool {
  every part in one.parts {
    (any twin in other.parts { twin.name == part.name }) and every number in part.numbers {
      any twin in other.parts { twin.name == part.name and twin.numbers.has(number) }
    }
  }
}

pub spec fn is_same(places: Gazetteer, one: Address, other: Address) -> Bool {
  is_definite(places, one)
    and is_definite(places, other)
    and is_within(one, other)
    and is_within(other, one)
}

// An address's names, and each of its numbers beside the name that it belongs to.
data Key { names: Set<Text>, numbers: Set<(Text, Text)> }

// Returns none for an address that's the same as no other.
fn key_of(places: Gazetteer, reading: Address) -> Key? {
  claim (result is not none) == is_definite(places, reading)

  if reading.parts.all(part => part.name is "do" | "ditto") { return none }
  if reading.has_question_mark or lookup.is_hedged(places, reading) { return none }
  if is_only_nearby(places, reading) { return none }
  Key {
    names: Set.of(reading.parts.map(part => part.name)),
    numbers: Set.of(reading.parts.flat_map(part => part.numbers.map(it => (part.name, it)))),
  }
}

// Whether it's like "Opposite the Vicarage", which has no number to be unsure of.
fn is_only_nearby(places: Gazetteer, reading: Address) -> Bool {
  not reading.parts.any(part => part.is_numbered())
    and reading.parts.any(
      part => address.says_nearby(part.name)
        and not (places.streets.has(part.name) or places.houses.has(part.name))
    )
}

// Whether a source has no decision at all, and the same address as the one that's opened.
pub spec fn could_join(places: Gazetteer, opened: Source, other: Source) -> Bool {
  other.decision is none and is_same(places, opened.reading(places), other.reading(places))
}

// Returns the sources that a decision's form offers. `indexed` is the index of `records`.
pub fn offered(records: Archive, indexed: Index, id: SourceId) -> List<SourceId> {
  // They're just the others in To decide that could join it, in that order.
  claim result == indexed.undecided()
    .map(entry => entry.source)
    .filter(
      other => other != id
        and records.sources.get(id) is some(opened)
        and records.sources.get(other) is some(item)
        and could_join(indexed.places, opened, item)
    )

  places = indexed.places
  opened = records.sources.get(id) else return []
  key = key_of(places, opened.reading(places)) else return []
  indexed.undecided().map(entry => entry.source).filter(other => {
    item = records.sources[other]
    other != id and item.decision is none and key_of(places, item.reading(places)) == key
  })
}
