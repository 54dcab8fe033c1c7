// The rows that the server saves. A form shows the message that follows each `where`.
import time
import unicode
import server/store
import ../share/stages { Stage }

// A count's id, and then a zone's or a person's. That keeps each count's rows next to each other.
pub type InCount = (Text, Text)

pub type Name = Text
  where not it.is_blank() and it.char_count() <= 100, "Enter a name of up to 100 characters."

pub type Note = Text where it.char_count() <= 1_000, "Keep this to 1,000 characters."

pub type Spot = Text
  where not it.is_blank() and it.char_count() <= 300, "Describe the spot in up to 300 characters."

pub type Headcount = Int where 0 <= it <= 99_999, "Enter a whole number from 0 to 99,999."

// `briefing` is shown to everyone who has a job in the count.
pub data Count { name: Name, night: time.Date, briefing: Note, stage: Stage }

pub data Zone { name: Name, route: Note }

// Zones' names are compared by this, so case doesn't count, and any run of white space is one
// space.
pub fn zone_name_key(name: Str) -> Text { unicode.name_key(unicode.words(name).join(" ")) }

// This isn't unique, since earlier releases saved some zones whose names differ only in spacing.
pub data ZoneIndexes { name: store.Index<(Text, Text)> }

pub ZoneIndexes is store.Indexes<InCount, Zone> {
  fn add_keys(edit self, key: InCount, zone: Zone) { @name.add((key.0, zone_name_key(zone.name))) }
}

pub data Counter { zone_id: Text }

pub data CounterIndexes { zone: store.Index<InCount> }

pub CounterIndexes is store.Indexes<InCount, Counter> {
  fn add_keys(edit self, key: InCount, counter: Counter) { @zone.add((key.0, counter.zone_id)) }
}

// Everyone whom a team counted, decoys included. It has no text, so it can't hold their names.
pub data Total { people: Headcount, sender_id: Text, sent_at: Moment }

// Where a decoy waits.
pub data Placement { zone_id: Text, spot: Spot }

pub data PlacementIndexes { zone: store.Index<InCount> }

pub PlacementIndexes is store.Indexes<InCount, Placement> {
  fn add_keys(edit self, key: InCount, placement: Placement) {
    @zone.add((key.0, placement.zone_id))
  }
}

pub type Whereabouts = at_spot | home

// `reached` is the spot that the decoy arrived at, since they may be given another afterward.
pub data CheckIn { whereabouts: Whereabouts, sent_at: Moment, reached: Placement? = none }

// Where the decoy last said that they were, or none if that's home. The first release didn't save
// `reached`, so its arrivals are at the `current` placement. A move saves that before it changes.
pub fn CheckIn.last_place(self, current: Placement) -> Placement? {
  if @whereabouts is :home { return none }
  @reached else current
}

pub type Answer = counted | missed | unsure | absent

pub data Reply { answer: Answer, note: Note, sent_at: Moment }
