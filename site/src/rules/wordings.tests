// Draws what a directory meant to say, writes it out in the usual ways, and checks where the entry
// is listed. The answer is worked out from what was meant, and never from the words.
import ./gazetteer { Gazetteer }
import ./hamlet { bakery, bell, cinema, forge, hotel, villa }
import ./placement { Placement, Status }
import ./town { BuildingId, Street, StreetId }
import ./address
import ./reasoning

// Pound Lane is recorded, but has no buildings. Albert Terrace isn't recorded at all.
table Name       | written: Str     | is_street: Bool {
  corn_street    | "Corn-street"    | true
  high_street    | "High st."       | true
  station_road   | "Station rd"     | true
  gallows_lane   | "Gallows Lane"   | true
  pound_lane     | "Pound la"       | true
  the_bell       | "The Bell"       | false
  the_forge      | "Forge"          | false
  the_villa      | "The Villa"      | false
  albert_terrace | "Albert Terrace" | false
}

table Numbers | written: Str      | doors: List<Int> {
  unnumbered  | ""                | []
  one         | "1"               | [1]
  three       | "No. 3"           | [3]
  four        | "4"               | [4]
  pair        | "1 & 2"           | [1, 2]
  list        | "Nos. 2, 4 and 5" | [2, 4, 5]
  range       | "3–5"             | [3, 4, 5]
}

table Flat    | written: Str {
  whole_house | ""
  plain       | "Flat 2, "
  with_no     | "Flat No. 4, "
  several     | "(Flats 1 & 3) "
}

type Order = number_first | number_and_comma | name_first | name_and_comma
data Mention { name: Name, numbers: Numbers, order: Order, flat: Flat }
type Mentions = List<Mention> where it.size <= 4

// In each of these years, every building was either surely standing or surely not.
table When           | year: Int {
  before_renaming    | 1870
  before_renumbering | 1895
  while_renumbering  | 1903
  after_renumbering  | 1910
  after_rebuilding   | 1930
}

// The hamlet's addresses, copied out by hand, with the first and last year of each.
const doors: List<(Name, Int, BuildingId, Int, Int)> = [
  (:corn_street, 2, bakery, 1850, 1872),
  (:high_street, 2, bakery, 1872, 1903),
  (:high_street, 3, bakery, 1903, 9999),
  (:corn_street, 3, bell, 1800, 1872),
  (:high_street, 3, bell, 1872, 1903),
  (:high_street, 5, bell, 1903, 9999),
  (:corn_street, 4, forge, 1820, 1872),
  (:high_street, 4, forge, 1872, 1924),
  (:high_street, 4, cinema, 1926, 9999),
  (:station_road, 1, hotel, 1862, 1926),
  (:gallows_lane, 1, villa, 1880, 1926),
  (:station_road, 1, villa, 1926, 9999),
]

fn Mention.is_numbered(self) -> Bool { @numbers != :unnumbered }

fn Mention.ends_in_number(self) -> Bool {
  @name.is_street and @is_numbered() and @order is :name_first | :name_and_comma
}

fn Mention.written(self) -> Text {
  if not @is_numbered() { return @name.written }
  gap = if @order is :number_and_comma | :name_and_comma { ", " } else { " " }
  if @ends_in_number() {
    return "{@name.written}{gap}{@flat.written}{@numbers.written}"
  }

  "{@flat.written}{@numbers.written}{gap}{@name.written}"
}

// What goes between two mentions, so that there's only one way to read them.
fn joint(before: Mention, next: Mention) -> Str {
  if not next.is_numbered() or next.ends_in_number() { return ", " }
  if before.ends_in_number() {
    return if next.written().has(',') { "; " } else { ", " }
  }

  if not before.is_numbered() and next.written().has(',') { "; res. " } else { " & " }
}

fn entry_for(mentions: [Mention]) -> Text {
  var entry = "Pike Thos. baker, "
  for at, mention in mentions {
    if at > 0 { entry.add(joint(mentions[at - 1], mention)) }
    entry.add(mention.written())
  }

  entry
}

// The houses that an entry may name.
const houses: List<(Name, BuildingId)> = [
  (:the_bell, bell),
  (:the_forge, forge),
  (:the_villa, villa),
]

fn gives_street_of(names: [Name], house: BuildingId) -> Bool {
  doors.any(((street, _, id, _, _)) => id == house and names.has(street))
}

fn meant_by(mentions: [Mention], year: Int) -> Placement {
  names = mentions.map(it => it.name)
  named = houses.filter(((name, _)) => names.has(name)).map(((_, id)) => id)
  at_the_end = houses.first_where(((name, _)) => names.last() == name).map(((_, id)) => id)
  strays = named.filter(id => id != at_the_end and not gives_street_of(names, id))
  is_vague = named == strays and not mentions.any(it => it.name.is_street and it.is_numbered())

  var buildings = List<BuildingId>()
  for (street, door, id, first, last) in doors {
    is_meant = id == at_the_end
      or strays.has(id)
      or (named.has(id) and names.has(street))
      or mentions.any(it => it.name == street and (is_vague or it.numbers.doors.has(door)))
    if is_meant and first <= year <= last and not buildings.has(id) { buildings.push(id) }
  }

  if buildings.is_empty() { return Placement { status: :unplaced, buildings } }
  is_doubtful = is_vague
    or not strays.is_empty()
    or named.any(id => id != buildings[0])
    or (names.any(it => it.is_street) and not gives_street_of(names, buildings[0]))
    or mentions.any(it => it.name == :albert_terrace and it.is_numbered())
  status: Status = if is_doubtful or buildings.size > 1 { :possible } else { :certain }
  Placement { status, buildings }
}

fn hamlet_with_pound_lane() -> Gazetteer {
  var town = hamlet.town()
  town.streets[StreetId(99)] = Street { first_name: "Pound Lane" }
  Gazetteer(town)
}

fn expect_as_meant(places: Gazetteer, mentions: [Mention], when: When) {
  entry = entry_for(mentions)
  placed = placement.place(places, hamlet.photo(entry, "{when.year}"))
  expect (entry, placed) == (entry, meant_by(mentions, when.year))
}

test "an entry is listed under just the buildings that were meant" (mentions: Mentions) {
  places = hamlet_with_pound_lane()
  for when in When.all { expect_as_meant(places, mentions, when) }
}

test "whichever two names an entry has, each keeps its own numbers" (
  one: Mention,
  other: Mention,
  when: When,
) {
  places = hamlet_with_pound_lane()
  for first in Name.all {
    for second in Name.all {
      expect_as_meant(
        places,
        [Mention { ..one, name: first }, Mention { ..other, name: second }],
        when,
      )
    }
  }
}

test "an entry's names are called unknown just if they all are" (
  one: Mention,
  other: Mention,
  when: When,
) {
  places = hamlet_with_pound_lane()
  for first in Name.all {
    for second in Name.all {
      entry = entry_for([Mention { ..one, name: first }, Mention { ..other, name: second }])
      reading = address.parse(entry, places.streets)
      said = reasoning.verdict(places, reading, hamlet.date("{when.year}").span)
      expect (entry, said == "No street or house in the records goes by that name.")
        == (entry, first == :albert_terrace and second == :albert_terrace)
    }
  }
}

// What a writer may put among the addresses. Those that aren't `is_nearby` only look like it.
table Aside | written: Str         | is_nearby: Bool {
  opposite  | "Opposite"           | true
  opp       | "opp."               | true
  near      | "very near the pump" | true
  nr        | "(Nr)"               | true
  next      | "next-door"          | true
  beside    | "[beside]"           | true
  behind    | "“Behind!”"          | true
  adjoining | "yard adjoining"     | true
  nearly    | "nearly"             | false
  besides   | "besides"            | false
  kopp      | "Kopp"               | false
  rear      | "rear"               | false
}

fn unsure(placed: Placement) -> Placement {
  if placed.status == :certain { Placement { ..placed, status: :possible } } else { placed }
}

type FewMentions = List<Mention> where it.size <= 2

test "a word for nearby unsettles an entry just if a number comes after it" (
  before: FewMentions,
  after: FewMentions,
  when: When,
) {
  places = hamlet_with_pound_lane()
  for aside in Aside.all {
    entry = "{entry_for(before)}; {aside.written}; {entry_for(after)}"

    // The second entry starts with a trader, so nothing in the first one comes last.
    trader = Mention {
      name: :albert_terrace,
      numbers: :unnumbered,
      order: :name_first,
      flat: :whole_house,
    }

    meant = meant_by(before + [trader] + after, when.year)
    expected = if aside.is_nearby and after.any(it => it.is_numbered()) {
      unsure(meant)
    } else {
      meant
    }

    for written in [entry, entry.upper_ascii()] {
      placed = placement.place(places, hamlet.photo(written, "{when.year}"))
      expect (written, placed) == (written, expected)
    }
  }
}

test "a question mark after any word unsettles an entry" (mentions: FewMentions, when: When) {
  places = hamlet_with_pound_lane()
  words = entry_for(mentions).words().list()
  for at in 1..=words.size {
    entry = "{words[..at].join(" ")}? {words[at..].join(" ")}"
    placed = placement.place(places, hamlet.photo(entry, "{when.year}"))
    expect (entry, placed) == (entry, unsure(meant_by(mentions, when.year)))
  }
}
