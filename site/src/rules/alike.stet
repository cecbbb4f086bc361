// Finds the sources that can be decided along with another, since they have the same address.
import ./address { Address }
import ./archive { Archive }
import ./gazetteer { Gazetteer }
import ./index { Index }
import ./lookup
import ./placement
import ./source { SourceId }

// Whether an address can be the same as another. It needs a name, which a ditto that had nothing to
// repeat isn't. It mustn't have a number that's ignored, or be unsure. With no number to come
// before, a word such as "opposite" makes it unsure wherever that stands.
pub spec fn is_definite(places: Gazetteer, reading: Address) -> Bool {
  (any part in reading.parts { part.name != "do" and part.name != "ditto" })
    and not reading.has_ignored_number
    and placement.is_sure_of_itself(places, reading)
    and ((any part in reading.parts { not part.numbers.is_empty() })
      or every part in reading.parts {
        places.streets.has(part.name)
          or places.houses.has(part.name)
          or not address.says_nearby(part.name)
      })
}

// Whether `other` has every name that `one` has, and gives it every number that `one` does.
pub spec fn is_within(one: Address, other: Address) -> Bool {
  every part in one.parts {
    (any twin in other.parts { twin.name == part.name }) and every number in part.numbers {
      any twin in other.parts { twin.name == part.name and twin.numbers.has(number) }
    }
  }
}

pub spec fn is_same(places: Gazetteer, one: Address, other: Address) -> Bool {
  opaque

  is_definite(places, one)
    and is_definite(places, other)
    and is_within(one, other)
    and is_within(other, one)
}

// An address's names, and each of its numbers beside the name that it belongs to.
data Key { names: Set<Text>, numbers: Set<(Text, Text)> }

spec fn is_key_of(key: Key, reading: Address) -> Bool {
  (every name: Text {
    key.names.has(name) == any part in reading.parts { part.name == name }
  })
    and every pair: (Text, Text) {
      key.numbers.has(pair)
        == any part in reading.parts { part.name == pair.0 and part.numbers.has(pair.1) }
    }
}

proof fn keys_tell_addresses_apart(first: Key, one: Address, second: Key, other: Address) {
  require is_key_of(first, one) and is_key_of(second, other)
  claim (first == second) == (is_within(one, other) and is_within(other, one))

  prove every part in one.parts {
    first.names.has(part.name)
      and every number in part.numbers { first.numbers.has((part.name, number)) }
  }

  prove every part in other.parts {
    second.names.has(part.name)
      and every number in part.numbers { second.numbers.has((part.name, number)) }
  }
}

// Returns none for an address that's the same as no other.
fn key_of(places: Gazetteer, reading: Address) -> Key? {
  claim (result is not none) == is_definite(places, reading)
  claim if result is some(key) { is_key_of(key, reading) }

  if reading.parts.all(part => part.name is "do" | "ditto") { return none }
  if reading.has_ignored_number { return none }
  if reading.has_question_mark or lookup.is_hedged(places, reading) { return none }
  if is_only_nearby(places, reading) { return none }
  Key {
    names: Set.of(reading.parts.map(part => part.name)),
    numbers: Set.of(reading.parts.flat_map(part => part.numbers.map(it => (part.name, it)))),
  }
}

fn has_key(places: Gazetteer, reading: Address, key: Key) -> Bool {
  claim every other: Address {
    if is_definite(places, other) and is_key_of(key, other) {
      result == is_same(places, other, reading)
    }
  }

  own = key_of(places, reading) else return false
  prove every other: Address {
    if is_key_of(key, other) {
      (key == own) == (is_within(other, reading) and is_within(reading, other))
    }
  } by {
    if is_key_of(key, other) { keys_tell_addresses_apart(key, other, own, reading) }
  }

  key == own
}

// Whether it's like "Opposite the Vicarage", which has no number to be unsure of.
fn is_only_nearby(places: Gazetteer, reading: Address) -> Bool {
  not reading.parts.any(part => part.is_numbered())
    and reading.parts.any(
      part => address.says_nearby(part.name)
        and not (places.streets.has(part.name) or places.houses.has(part.name))
    )
}

// Whether it's another source, with no decision at all, and the same address as the opened one.
spec fn is_offered(archive: Archive, places: Gazetteer, id: SourceId, other: SourceId) -> Bool {
  other != id
    and archive.sources.get(id) is some(opened)
    and archive.sources.get(other) is some(item)
    and item.decision is none
    and is_same(places, opened.reading(places), item.reading(places))
}

// Returns the sources that a decision's form offers. `indexed` is the index of `archive`.
pub fn offered(archive: Archive, indexed: Index, id: SourceId) -> List<SourceId> {
  // They're just the others in To decide that could join it, in that order.
  claim result == indexed.undecided()
    .map(placed => placed.source)
    .filter(other => is_offered(archive, indexed.places, id, other))

  places = indexed.places
  opened = archive.sources.get(id) else return []
  reading = opened.reading(places)
  waiting = indexed.undecided().map(placed => placed.source)
  key = key_of(places, reading) else {
    prove every other in waiting { not is_offered(archive, places, id, other) }
    proof filter_none(waiting, other => is_offered(archive, places, id, other))
    return []
  }

  var found = List<SourceId>()
  for at, other in waiting {
    invariant found == waiting[..at].filter(it => is_offered(archive, places, id, it))

    item = archive.sources[other]
    joins = other != id and item.decision is none and has_key(places, item.reading(places), key)
    prove joins == is_offered(archive, places, id, other)
    if joins { found.push(other) }
  }

  found
}
