// The stored data. Rows are kept in memory, and each change is synced to disk before its response
// is sent. The tables are private, so that handlers can't skip a check of who is asking.
part rules

import server/saved_state { Tx }
import server/store

pub type Name = Text
  where not it.is_blank() and it.char_count() <= 200, "must have 1 to 200 characters"

pub type Description = Text where it.char_count() <= 4_000, "must have at most 4,000 characters"

pub data Artwork { owner: Text, title: Name, description: Description }

pub type State { artworks: store.Table<Text, Artwork> = store.Table() }
pub State is store.Tables

pub const database = saved_state.Database<State>.new()

// Saves an artwork that the caller owns, and returns its id.
pub fn State.register_artwork(
  edit self,
  edit tx: Tx,
  title: Name,
  description: Description,
) -> Text {
  id = tx.new_id()
  @artworks.insert(id, Artwork { owner: tx.user_id, title, description })
  id
}
