// The stored data. Rows are kept in memory, and each change is synced to disk before its response
// is sent. The tables are private, so that handlers can't skip a check of who is asking.

// Reading a record.
part access, clearance

// Changing one. Each change refuses a caller who may not make it, and adds to the history. Asking
// for what is already so changes nothing, and isn't recorded.
part decisions, entries, proposals, regions, step_checks, team, work

// What every change has to obey, and what's proved from that.
part backed, recorded, refusals, rules, terms

import error
import system
import unicode
import server/http
import server/members
import server/saved_state { Tx }
import server/store
import ./event {
  Appointment, Dismissal, Entry, Event, Handover, NewRegion, Outcome, Pair, Proposal,
}
import ./paging { Paging }
import ./region_names { key_ignoring_case, key_ignoring_look_alikes, key_ignoring_spacing }
import ./step { Consent, Ending, Note, Scope, Step, Version, Work }
import ./verdicts { Verdicts }
import ./words { Description, Name }

pub data Artwork { owner: Text, title: Name, description: Description }

// A region never changes, since that would change the scope of every step that names it.
pub data Region { name: Name, description: Description }

// `look_alikes` finds an artwork's region by any name that means it. It isn't unique, since an
// older build may have saved two regions whose names look alike.
pub data RegionIndexes { look_alikes: store.Index<(Text, Text)> }

pub RegionIndexes is store.Indexes<(Text, Text), Region> {
  fn add_keys(edit self, key: (Text, Text), _region: Region) {
    @look_alikes.add((key.0, key_ignoring_look_alikes(key.1)))
  }
}

// Someone's place on an artwork's team. Everyone on it may read the record. The owner always has a
// seat, and may give themselves either role.
pub data Seat { is_conservator: Bool = false, is_reviewer: Bool = false }

pub data SeatIndexes { person: store.Index<Text> }

pub SeatIndexes is store.Indexes<(Text, Text), Seat> {
  fn add_keys(edit self, key: (Text, Text), _seat: Seat) { @person.add(key.1) }
}

// `open` finds an artwork's steps that haven't been canceled or ended, and `ended` has the ended
// ones in the order that they ended.
pub data StepIndexes { open: store.Index<Text>, ended: store.Index<(Text, Int)> }

pub StepIndexes is store.Indexes<(Text, Text), Step> {
  fn add_keys(edit self, key: (Text, Text), step: Step) {
    if step.is_open() { @open.add(key.0) }
    if not step.is_canceled and step.work?.ending is some(ending) {
      @ended.add((key.0, ending.entry))
    }
  }
}

// `bytes` adds up about how much each person has stored, in all of the tables, since every change
// has an entry. `dismissed` finds an artwork's dismissals by the person's name.
pub data EntryIndexes { bytes: store.Index<Text>, dismissed: store.Index<(Text, Text)> }

pub EntryIndexes is store.Indexes<(Text, Int), Entry> {
  fn add_keys(edit self, key: (Text, Int), entry: Entry) {
    @bytes.add_amount(entry.by, entry.size())
    if entry.event is :member_dismissed(dismissal) { @dismissed.add((key.0, dismissal.name)) }
  }
}

// A compatibility review is saved under the revisions that it's about, so it doesn't count for
// others.
type PairKey = (Text, Version, Version)

// The same for either order of two different steps.
fn pair_key(artwork: Str, one: Version, other: Version) -> PairKey {
  if one.step < other.step { (artwork, one, other) } else { (artwork, other, one) }
}

// A person is known by their account's id. A key with several parts begins with an artwork's id.
pub type State {
  names: store.Table<Text, Text> = store.Table(),  // of everyone who has ever had a seat
  artworks: store.Table<Text, Artwork> = store.Table(),
  seats: store.Table<(Text, Text), Seat, store.InMemory, SeatIndexes> = store.Table(),
  // by `key_ignoring_case`
  regions: store.Table<(Text, Text), Region, store.InMemory, RegionIndexes> = store.Table(),
  steps: store.Table<(Text, Text), Step, store.InMemory, StepIndexes> = store.Table(),
  compatibility: store.Table<PairKey, Verdicts> = store.Table(),
  // numbered from 1
  history: store.Table<(Text, Int), Entry, store.InMemory, EntryIndexes> = store.Table(),
}

pub State is store.Tables

pub const database = saved_state.Database<State>.new()
