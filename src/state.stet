// The stored data, and the rules that it follows. Rows are kept in memory, and each change is
// synced to a log on disk before its response is sent.
import codec
import unicode
import server/private_rows { Private }
import server/saved_state { Tx }
import server/store
import ./access
import ./catalog { Episode, Show }
import ./fields { Fields }
import ./listening { Follow, Progress, Speed }
import ./recipe { Playlist }

pub data ShowIndexes { publisher: store.Index<Text>, title: store.Index<Text> }

pub ShowIndexes is store.Indexes<Text, Show> {
  fn add_keys(edit self, _id: Text, show: Show) {
    @publisher.add(show.publisher)
    @title.add(unicode.name_key(show.title))
  }
}

pub data EpisodeIndexes { show: store.Index<Text>, place: store.Index<(Text, Int)> }

pub EpisodeIndexes is store.Indexes<Text, Episode> {
  fn add_keys(edit self, _id: Text, episode: Episode) {
    @show.add(episode.show)
    @place.add_unique((episode.show, episode.details.number))
  }
}

pub data PlaylistIndexes { author: store.Index<Text> }

pub PlaylistIndexes is store.Indexes<Text, Private<Playlist>> {
  fn add_keys(edit self, _id: Text, stored: Private<Playlist>) { @author.add(stored.owner) }
}

pub type Playlists = store.Table<Text, Private<Playlist>, store.InMemory, PlaylistIndexes>

// A row's key is its listener's id, and then the id of the show or the episode that it's about.
pub type PerListener<T: Copy + Owned> = store.Table<(Text, Text), Private<T>>

pub type State {
  pub shows: store.Table<Text, Show, store.InMemory, ShowIndexes> = store.Table(),
  pub episodes: store.Table<Text, Episode, store.InMemory, EpisodeIndexes> = store.Table(),
  pub playlists: store.Table<Text, Private<Playlist>, store.InMemory, PlaylistIndexes> =
    store.Table(),
  pub progress: PerListener<Progress> = store.Table(),
  pub follows: PerListener<Follow> = store.Table(),
  pub fields: PerListener<Fields> = store.Table(),
  pub speeds: store.Table<Text, Private<Speed>> = store.Table(),  // by listener
}

pub State is store.Tables

pub const database = saved_state.Database<State>.new()

// The store's own ids begin with a counter, whose gaps would show when others have been listening.
pub fn random_id() -> Text { codec.hex(Random.bytes(16)) }

pub fn State.remove_show(edit self, id: Str) {
  for episode in @episodes.all_with_key(it => it.show, id).keys() { @episodes.remove(episode) }
  @shows.remove(id)
}

// Deletes a batch of a removed member's rows, and returns false once there are none. The library
// calls it as that member.
pub fn State.remove_some_of_member(edit self, edit tx: Tx, _member_id: Str) -> Bool {
  // A new table won't compile until it's listed here.
  State { shows: _, episodes: _, playlists: _, progress: _, follows: _, fields: _, speeds: _ } =
    self

  member = tx.user_id
  @speeds.remove(member)
  for id in @playlists.all_with_key(it => it.author, member).keys() { @playlists.remove(id) }
  if @follows.remove_range(:under(member)).size > 0 { return true }
  if @fields.remove_range(:under(member), limit: 5_000).size > 0 { return true }
  if @progress.remove_range(:under(member), limit: 5_000).size > 0 { return true }

  [show] = @shows.all_with_key(it => it.publisher, member).limit(1).keys() else return false
  @remove_show(show)
  true
}

pub State is saved_state.Stored {
  keeps_members = true

  // This runs after every change, whichever route made it. If a rule is broken, nothing is saved.
  // To be proved of every route, a rule needs its `proved require` here and its function `inline`.
  fn rules(before: State, after: State, edit tx: Tx) {
    // A new table won't compile until it's listed here.
    State { shows: _, episodes: _, playlists: _, progress: _, follows: _, fields: _, speeds: _ } =
      after

    own_shows = changes_own_shows(before, after, tx.user_id)
    kept_own_shows = tx.keeps_rule("only its publisher can change a show", own_shows)
    proved require kept_own_shows

    own_episodes = changes_own_episodes(before, after, tx.user_id)
    kept_own_episodes =
      tx.keeps_rule("only its show's publisher can change an episode", own_episodes)
    proved require kept_own_episodes

    own_playlists = changes_own_playlists(before, after, tx.user_id)
    kept_own_playlists = tx.keeps_rule("only its author can change a playlist", own_playlists)
    proved require kept_own_playlists

    own_rows = changes_own_rows(before, after, tx.user_id)
    kept_own_rows = tx.keeps_rule("a listener can change only their own rows", own_rows)
    proved require kept_own_rows

    readable = saves_readable_episodes(before, after)
    kept_readable = tx.keeps_rule("players can read each episode that's saved", readable)
    proved require kept_readable

    finishes = lets_finishes_stand(before, after, access.writer_for(tx))
    kept_finishes = tx.keeps_rule("a finish is never replaced by another", finishes)
    proved require kept_finishes

    tx.guard_rule("a show's episodes are deleted with it", leaves_no_orphans(before, after))
    guard_quotas(before, after, edit tx)
  }
}

// Ownership

inline fn changes_own_shows(before: State, after: State, user_id: Str) -> Bool {
  after.shows.all_old_rows(before.shows, show => show.publisher == user_id)
    and after.shows.all_new_values(before.shows, show => show.publisher, id => id == user_id)
}

inline fn changes_own_episodes(before: State, after: State, user_id: Str) -> Bool {
  after.episodes.all_old_rows(
    before.episodes,
    episode => before.shows.get(episode.show)?.publisher == user_id,
  )
    and after.episodes.all_new_values(
      before.episodes,
      episode => episode.show,
      id => after.shows.get(id)?.publisher == user_id,
    )
}

inline fn changes_own_playlists(before: State, after: State, user_id: Str) -> Bool {
  after.playlists.all_old_rows(before.playlists, row => row.owner == user_id)
    and after.playlists.all_new_values(before.playlists, row => row.owner, id => id == user_id)
}

inline fn changes_own_rows(before: State, after: State, user_id: Str) -> Bool {
  are_own_changes(before.progress, after.progress, user_id)
    and are_own_changes(before.follows, after.follows, user_id)
    and are_own_changes(before.fields, after.fields, user_id)
    and after.speeds.all_changes(before.speeds, (listener, _, _) => listener == user_id)
    and after.speeds.all_new_values(before.speeds, row => row.owner, owner => owner == user_id)
}

fn are_own_changes<T: Copy + Owned + Equal>(
  before: PerListener<T>,
  after: PerListener<T>,
  user_id: Str,
) -> Bool {
  after.all_changes(before, ((listener, _), _, _) => listener == user_id)
    and after.all_new_values(before, row => row.owner, owner => owner == user_id)
}

// The catalog

// This looks only at rows that have changed, since older ones may break it.
inline fn saves_readable_episodes(before: State, after: State) -> Bool {
  after.episodes.all_changes(before.episodes, (_, _, saved) => {
    saved is not some(episode) or episode.details.is_readable()
  })
}

fn leaves_no_orphans(before: State, after: State) -> Bool {
  after.shows.all_changes(before.shows, (id, _, _) => {
    after.shows.has(id) or after.episodes.count_by(it => it.show, id) == 0
  })
}

// Finishes

// Turns go by when an episode was finished, so that mustn't move while it stays finished.
inline fn lets_finishes_stand(before: State, after: State, viewer: access.Viewer) -> Bool {
  after.progress.all_changes(before.progress, (_, old_row, new_row) => {
    (some(was), some(is_now)) = (old_row, new_row) else return true
    (some(earlier), some(later)) = (viewer.read(was), viewer.read(is_now)) else return true
    earlier == later or not (earlier.is_finished and later.is_finished)
  })
}

// Quotas

// Routes don't test these, so each has a message for the client.
fn guard_quotas(before: State, after: State, edit tx: Tx) {
  State { shows, episodes, playlists, progress, follows, fields, .. } = after

  tx.guard_rule(
    "a listener has progress in at most 200,000 episodes",
    progress.count_under(tx.user_id) <= 200_000,
    message: "You can have progress in at most 200,000 episodes.",
  )

  tx.guard_rule(
    "a listener follows at most 2,000 shows",
    follows.count_under(tx.user_id) <= 2_000,
    message: "You can follow at most 2,000 shows.",
  )

  tx.guard_rule(
    "a listener has fields on at most 20,000 subjects",
    fields.count_under(tx.user_id) <= 20_000,
    message: "You can have fields on at most 20,000 shows and episodes.",
  )

  tx.guard_rule(
    "a listener has at most 500 playlists",
    playlists.count_by(it => it.author, tx.user_id) <= 500,
    message: "You can have at most 500 playlists.",
  )

  tx.guard_rule(
    "a show has at most 10,000 episodes",
    episodes.all_new_values(
      before.episodes,
      episode => episode.show,
      id => episodes.count_by(it => it.show, id) <= 10_000,
    ),
    message: "A show can have at most 10,000 episodes.",
  )

  tx.guard_rule(
    "a publisher has at most 200 shows",
    shows.count_by(it => it.publisher, tx.user_id) <= 200,
    message: "You can have at most 200 shows.",
  )
}
