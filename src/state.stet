// The stored data, and the rules that it follows. Rows are kept in memory, and each change is
// synced to a log on disk before its response is sent.
import codec
import unicode
import server/private_rows { Private }
import server/saved_state { Tx }
import server/store
import ./access
import ./catalog { Episode, Show }
import ./fields { Fields }
import ./listening { Follow, Progress, Speed }
import ./recipe { Playlist }

pub data ShowIndexes { publisher: store.Index<Text>, title: store.Index<Text> }

pub ShowIndexes is store.Indexes<Text, Show> {
  fn add_keys(edit self, _id: Text, show: Show) {
    @publisher.add(show.publisher)
    @title.add(unicode.name_key(show.title))
  }
}

pub data EpisodeIndexes { show: store.Index<Text>, place: store.Index<(Text, Int)> }

pub EpisodeIndexes is store.Indexes<Text, Episode> {
  fn add_keys(edit self, _id: Text, episode: Episode) {
    @show.add(episode.show)
    @place.add_unique((episode.show, episode.details.number))
  }
}

pub data PlaylistIndexes { author: store.Index<Text> }

pub PlaylistIndexes is store.Indexes<Text, Private<Playlist>> {
  fn add_keys(edit self, _id: Text, stored: Private<Playlist>) { @author.add(stored.owner) }
}

pub type Playlists = store.Table<Text, Private<Playlist>, store.InMemory, PlaylistIndexes>

// A row's key is its listener's id, and then the id of the show or the episode that it's about.
pub type PerListener<T: Copy + Owned> = store.Table<(Text, Text), Private<T>>

pub type State {
  pub shows: store.Table<Text, Show, store.InMemory, ShowIndexes> = store.Table(),
  pub episodes: store.Table<Text, Episode, store.InMemory, EpisodeIndexes> = store.Table(),
  pub playlists: store.Table<Text, Private<Playlist>, store.InMemory, PlaylistIndexes> =
    store.Table(),
  pub progress: PerListener<Progress> = store.Table(),
  pub follows: PerListener<Follow> = store.Table(),
  pub fields: PerListener<Fields> = store.Table(),
  pub speeds: store.Table<Text, Private<Speed>> = store.Table(),  // by listener
}

pub State is store.Tables

pub const database = saved_state.Database<State>.new()

// The store's own ids begin with a counter, whose gaps would show when others have been listening.
pub fn random_id() -> Text { codec.hex(Random.bytes(16)) }

pub fn State.remove_show(edit self, id: Str) {
  for episode in @episodes.all_with_key(it => it.show, id).keys() { @episodes.remove(episode) }
  @shows.remove(id)
}

// Deletes a batch of a removed member's rows, and returns false once there are none. The library
// calls it as that member.
pub fn State.remove_some_of_member(edit self, edit tx: Tx, _member_id: Str) -> Bool {
  // A new table won't compile until it's listed here.
  State { shows: _, episodes: _, playlists: _, progress: _, follows: _, fields: _, speeds: _ } =
    self

  member = tx.user_id
  @speeds.remove(member)
  for id in @playlists.all_with_key(it => it.author, member).keys() { @playlists.remove(id) }
  if @follows.remove_range(:under(member)).size > 0 { return true }
  if @fields.remove_range(:under(member), limit: 5_000).size > 0 { return true }
  if @progress.remove_range(:under(member), limit: 5_000).size > 0 { return true }

  [show] = @shows.all_with_key(it => it.publisher, member).limit(1).keys() else return false
  @remove_show(show)
  true
}

fn are_own_changes<T: Copy + Owned + Equal>(
  before: PerListener<T>,
  after: PerListener<T>,
  user_id: Str,
) -> Bool {
  after.all_changes(before, ((listener, _), _, _) => listener == user_id)
    and after.all_new_values(before, row => row.owner, owner => owner == user_id)
}

pub State is saved_state.Stored {
  keeps_members = true

  // This runs after every change, whichever route made it. If a rule is broken, nothing is saved.
  fn rules(before: State, after: State, edit tx: Tx) {
    // A new table won't compile until it's listed here.
    State { shows, episodes, playlists, progress, follows, fields, speeds } = after

    only_own_shows = shows.all_old_rows(before.shows, show => show.publisher == tx.user_id)
      and shows.all_new_values(before.shows, show => show.publisher, id => id == tx.user_id)
    kept_only_own_shows = tx.keeps_rule("only its publisher can change a show", only_own_shows)
    proved require kept_only_own_shows

    only_own_episodes = episodes.all_old_rows(
      before.episodes,
      episode => before.shows.get(episode.show)?.publisher == tx.user_id,
    )
      and episodes.all_new_values(
        before.episodes,
        episode => episode.show,
        id => shows.get(id)?.publisher == tx.user_id,
      )
    kept_only_own_episodes =
      tx.keeps_rule("only its show's publisher can change an episode", only_own_episodes)
    proved require kept_only_own_episodes

    // This looks only at rows that have changed, since older ones may break it.
    only_readable = episodes.all_changes(before.episodes, (_, _, saved) => {
      saved is not some(episode) or episode.details.is_readable()
    })

    kept_only_readable = tx.keeps_rule("players can read each episode that's saved", only_readable)
    proved require kept_only_readable

    no_orphans = shows.all_changes(
      before.shows,
      (id, _, _) => shows.has(id) or episodes.count_by(it => it.show, id) == 0,
    )
    tx.guard_rule("a show's episodes are deleted with it", no_orphans)

    only_own_playlists = playlists.all_old_rows(before.playlists, row => row.owner == tx.user_id)
      and playlists.all_new_values(before.playlists, row => row.owner, id => id == tx.user_id)
    kept_only_own_playlists =
      tx.keeps_rule("only its author can change a playlist", only_own_playlists)
    proved require kept_only_own_playlists

    only_own_rows = are_own_changes(before.progress, progress, tx.user_id)
      and are_own_changes(before.follows, follows, tx.user_id)
      and are_own_changes(before.fields, fields, tx.user_id)
      and speeds.all_changes(before.speeds, (listener, _, _) => listener == tx.user_id)
      and speeds.all_new_values(before.speeds, row => row.owner, owner => owner == tx.user_id)
    kept_only_own_rows = tx.keeps_rule("a listener can change only their own rows", only_own_rows)
    proved require kept_only_own_rows

    // Turns go by when an episode was finished, so that mustn't move while it stays finished.
    viewer = access.writer_for(tx)
    finishes_stand = progress.all_changes(before.progress, (_, old_row, new_row) => {
      (some(was), some(is_now)) = (old_row, new_row) else return true
      (some(earlier), some(later)) = (viewer.read(was), viewer.read(is_now)) else return true
      earlier == later or not (earlier.is_finished and later.is_finished)
    })

    kept_finishes_stand = tx.keeps_rule("a finish is never replaced by another", finishes_stand)
    proved require kept_finishes_stand

    tx.guard_rule(
      "a listener has progress in at most 200,000 episodes",
      progress.count_under(tx.user_id) <= 200_000,
      message: "You can have progress in at most 200,000 episodes.",
    )

    tx.guard_rule(
      "a listener follows at most 2,000 shows",
      follows.count_under(tx.user_id) <= 2_000,
      message: "You can follow at most 2,000 shows.",
    )

    tx.guard_rule(
      "a listener has fields on at most 20,000 subjects",
      fields.count_under(tx.user_id) <= 20_000,
      message: "You can have fields on at most 20,000 shows and episodes.",
    )

    tx.guard_rule(
      "a listener has at most 500 playlists",
      playlists.count_by(it => it.author, tx.user_id) <= 500,
      message: "You can have at most 500 playlists.",
    )

    tx.guard_rule(
      "a show has at most 10,000 episodes",
      episodes.all_new_values(
        before.episodes,
        episode => episode.show,
        id => episodes.count_by(it => it.show, id) <= 10_000,
      ),
      message: "A show can have at most 10,000 episodes.",
    )

    tx.guard_rule(
      "a publisher has at most 200 shows",
      shows.count_by(it => it.publisher, tx.user_id) <= 200,
      message: "You can have at most 200 shows.",
    )
  }
}
