// The stored data, and the rules that it follows. Rows are kept in memory, and each change is
// synced to a log on disk before its response is sent.
import codec
import unicode
import server/saved_state { Tx }
import server/store
import ./catalog { Show }

pub data ShowIndexes { publisher: store.Index<Text>, title: store.Index<Text> }

pub ShowIndexes is store.Indexes<Text, Show> {
  fn add_keys(edit self, _id: Text, show: Show) {
    @publisher.add(show.publisher)
    @title.add(unicode.name_key(show.title))
  }
}

pub type State { pub shows: store.Table<Text, Show, store.InMemory, ShowIndexes> = store.Table() }
pub State is store.Tables

pub const database = saved_state.Database<State>.new()

// The store's own ids begin with a counter, whose gaps would show when others have been listening.
pub fn random_id() -> Text { codec.hex(Random.bytes(16)) }

// Deletes a removed member's rows. The library calls it as that member.
pub fn State.remove_member(edit self, edit tx: Tx, _member_id: Str) {
  State { shows: _ } = self  // A new table won't compile until it's listed here.
  for id in @shows.all_with_key(it => it.publisher, tx.user_id).keys() { @shows.remove(id) }
}

pub State is saved_state.Stored {
  keeps_members = true

  // This runs after every change, whichever route made it. If a rule is broken, nothing is saved.
  fn rules(before: State, after: State, edit tx: Tx) {
    State { shows } = after  // A new table won't compile until it's listed here.

    only_own_shows = shows.all_old_rows(before.shows, show => show.publisher == tx.user_id)
      and shows.all_new_values(before.shows, show => show.publisher, id => id == tx.user_id)
    tx.guard_rule("only its publisher can change a show", only_own_shows)

    tx.guard_rule(
      "a publisher has at most 200 shows",
      shows.count_by(it => it.publisher, tx.user_id) <= 200,
      message: "You can have at most 200 shows.",
    )
  }
}
