# Rule-built podcast playlists

An HTTP service where listeners define self-filling playlists with filters, turn-taking and time
budgets, while serial shows always stay in order.

    stet build    # writes the server to tmp/main
    tmp/main      # serves http://127.0.0.1:8080, and keeps its data in data/

`HOST`, `PORT` and `DATA` change those defaults, and `HOSTS` lists the names that it answers to.

If you run it, know that:
- Members are trusted not to fill the server. Anyone who can reach it can join, and the quotas let one
  member store about 6 GB of episodes. Once memory is nearly full, nobody can add anything.
- Its log may show when someone listens, but never to what.
- If the data file loses its end after a kill, the server starts without the lost changes.
- A release from before `min_part_seconds` may refuse this one's data, so back it up before you upgrade.

## Forty minutes for the commute

```sh
api=http://127.0.0.1:8080
member() { python3 -c "import json, sys; print(json.load(sys.stdin)['$1'])"; }
token=$(curl -s $api/join --json '{"name": "ann", "password": "a long password"}' | member token)
call() { path=$1; shift; curl -s -H "Authorization: Bearer $token" "$api$path" "$@"; }
add() { call "$1" --json "$2" | member id; }
episode() {
  add /shows/$1/episodes '{"number": '$2', "title": "'"$3"'", "length_seconds": '$4',
    "published_at": "'$(date -u +%FT%TZ)'", "audio_url": "https://audio.example/'$2'.mp3"}'
}

news=$(add /shows '{"title": "Morning News", "category": "news", "serial": false}')
saga=$(add /shows '{"title": "The Saga", "serial": true}')
today=$(episode $news 1 Today 600)
one=$(episode $saga 1 "Chapter 1" 2700)
two=$(episode $saga 2 "Chapter 2" 900)

fresh=$(add /playlists '{"name": "Fresh news", "sources": [{"show": "'$news'"}], "steps": [
  {"filter": {"all_of": [{"field": "age_seconds", "op": "at_most", "value": 86400}]}},
  {"sort": {"by": "age_seconds"}}, {"cap": {"episodes": 2}}]}')
long=$(add /playlists '{"name": "Long shows", "sources": [{"show": "'$saga'"}],
  "steps": ["rotate_shows"]}')
commute=$(add /playlists '{"name": "Commute",
  "sources": [{"playlist": "'$fresh'"}, {"playlist": "'$long'"}],
  "steps": [{"cap": {"seconds": 2400}}]}')

call /playlists/$commute/queue           # just Today, since Chapter 1 doesn't fit
call /playlists/$commute/explain/$two    # Chapter 2 would, but waits for Chapter 1
call /me/speed -X PUT --json '{"speed": 1.5}'
call /playlists/$commute/queue           # Today and Chapter 1, in 2200 seconds
```

To fill the spare time with part of an episode, give the shortest part that's worth playing:

```sh
call /me/speed -X PUT --json '{"speed": 1}'
drive=$(add /playlists '{"name": "Drive",
  "sources": [{"playlist": "'$fresh'"}, {"playlist": "'$long'"}],
  "steps": [{"cap": {"seconds": 2400, "min_part_seconds": 300}}]}')

call /playlists/$drive/queue    # Today, then Chapter 1 from 0 to a stop_seconds of 1800
call /me/progress/$today -X PUT --json '{"position_seconds": 600}'
call /me/progress/$one -X PUT --json '{"position_seconds": 1800}'
call /playlists/$drive/queue    # Chapter 1 from 1800 to its end, then Chapter 2
```

To start with an episode of your choice, and have the playlist fill the rest of the time:

```sh
extra=$(episode $(add /shows '{"title": "Interviews", "serial": false}') 1 "A Long Talk" 1200)
call "/playlists/$drive/queue?first=$extra"    # A Long Talk, the rest of Chapter 1, part of Chapter 2
```

## Routes

Bodies are JSON. All but `/join`, `/login` and `/healthz` need a bearer token. A list is sent as
`{items, next}`, and takes `?limit=` and `?from=NEXT`. An error is `{error, message}`.

| Route | Body or purpose |
|-|-|
| `POST /join`, `/login` | `{name, password}` |
| `POST /logout`, `DELETE /me` | Leaving takes `{password}` if the session is over ten minutes old |
| `GET POST /shows`, `GET PUT DELETE /shows/:id` | `{title, serial, category?}` |
| `GET /me/shows` | The shows that you publish |
| `GET POST /shows/:id/episodes`, `GET PUT DELETE /episodes/:id` | `{number, title, length_seconds, published_at, audio_url}` |
| `GET PUT /me/speed` | `{speed}`, from 0.25 to 5, with up to two decimals |
| `GET /me/following`, `PUT DELETE /me/following/:show` | `{speed?}`, which overrides your usual speed for that show |
| `GET /me/progress`, `GET PUT DELETE /me/progress/:episode` | `{position_seconds?, finished?}` |
| `GET /me/fields`, `GET PUT DELETE /me/fields/:subject` | `{"fields": {"rating": 5}}`, on a show or an episode. A value is a whole number, text or a Boolean |
| `GET POST /playlists`, `GET PUT DELETE /playlists/:id` | `{name, sources, mix?, steps?}` |
| `PUT DELETE /playlists/:id/sharing` | Lets any member who has the id play it or build on it, or stops them. `PUT` takes no body or `{}`, and any other gets 400 |
| `GET /playlists/:id/queue` | Takes `?seconds=`, `?min_part_seconds=` and `?episodes=` (1,000 by default, at most 10,000) as a last cap, and `?first=` to pick an episode. Any other option gets 400, which names it |
| `GET /playlists/:id/explain/:episode` | Takes the same, and gives the episode's `index` and `cut_at`, or why it's `left_out` |

A report of progress finishes its episode if it has `"finished": true`, or a position at the end. With
`"finished": true`, a position past the end is taken as the end, since the publisher may have trimmed
the episode. Without it, such a position gets 400, and so does any over 1,000,000. Finishing an episode
that's already marked as finished gets 200 with the progress as it stands, and changes nothing. Any
other report replaces the one before. The end is the episode's as it now stands, so once a publisher has
lengthened it, the old end's position no longer finishes it. A player should send `"finished": true`.

An `audio_url` begins with `http://` or `https://`, and has at most 2,000 bytes. It's refused with 400
if it holds white space or a control character, or has nothing between its `//` and the next `/`, `?`,
`#` or its end. So is a `published_at` that's outside the years 1 to 9999 in UTC. An episode that was
saved before these rules is listed and played as it is, until its publisher corrects or deletes it.

## Playlists

A source is `{"show": ID}`, `{"playlist": ID}` or `"following"`, which is every show that the
listener follows. `mix` is `"in_order"`, the default, or `"take_turns"`, for one episode from each
source in turn. Episodes that are heard, not yet released or behind an unreleased episode of their serial
are dropped, and use up no turn.

Turns go on from one commute to the next. The source that has waited longest goes first, and the
sources keep that order in every round. A source's last turn is when you last finished an episode of
any show that it can give you now, apart from what's set aside (see below). One that has had no turn
comes before those that have, and ties keep the order in which they're written. So two sources that
draw on one show can tie, and the first then leads each time. And a source of many shows may lead
several commutes in a row: if it gives a different show each time, or each of its shows has just one
episode left, it can lead once for every such show before another source does.

In `take_turns` and `rotate_shows`, an episode is *set aside* if that playlist's later filters and caps
would leave it out even if it were alone, serial order apart. So are the later episodes of its serial.
One that those caps would take as a part isn't. For the playlist that you ask for, the request's cap
counts too. What's set aside has no part in the turns, or in deciding who has waited longest. It comes
after all the others, so an explanation names the step that leaves it out. That has two limits:

- A playlist that's used as a source knows nothing of the steps outside it. So an episode that's too
  long for an outer cap, or that an outer filter drops, still uses up its turn in the source.
- An episode that fits alone, but not after others, still uses up its turn.

Parts get round both: give the cap a `min_part_seconds`, and it plays part of a long episode instead
of passing it over. So does a filter on `seconds_left` in the playlist that takes the turns, if it
keeps only episodes that are short enough for the outer cap, or for the time that the others leave. An
outer filter can be moved into the source.

Finding what's set aside doesn't count toward the ten million episodes that a queue may be handed. So
many playlists with very many conditions after their turns can get 504 after 30 seconds.

After mixing, the first copy of each episode is kept, whether it's whole or a part. Then the steps run:

| Step | What it does |
|-|-|
| `{"filter": {all_of?, any_of?, none_of?}}` | Each is a list of `{field, op, value}`. `op` is `equals`, `below`, `at_most`, `at_least`, `above` or `contains` |
| `{"sort": {by, descending?}}` | Sorts by a field. A serial keeps the places that it gets, but fills them in order |
| `"rotate_shows"` | Shows take turns, starting with the one where you finished an episode longest ago, or never |
| `{"cap": {seconds?, episodes?, per_show?, min_part_seconds?}}` | Takes each episode that still fits, and passes over the others, unless it can end with a part. A null means no limit |

The fields are `title`, `show_title`, `category`, `serial`, `started`, `number`, `length_seconds`,
`seconds_left`, `age_seconds`, and `my.NAME` for your own. Text sorts by code point, without regard to
case, so "Émile" follows "Zoo", and "10" is before "9".

An explanation names the playlist, the stage (`sources`, `step` or `request`) and the step, counted
from 0. Its reason is `not_in_sources`, `heard`, `not_released`, `filtered_out`, `does_not_fit`,
`episode_limit`, `show_limit` or `waits_for_earlier_episode`, which comes with that episode's id.

## Parts

`min_part_seconds` is a whole number from 1 to 1,000,000,000, and needs `seconds` beside it. When only
the time keeps an episode out of such a cap, it tries a part, which starts at your position and has the
most whole seconds of audio that fit at your speed. If that plays for at least `min_part_seconds`, the
cap takes it and nothing after it. Otherwise it passes the episode over, and goes on.

- A part stays a part in later steps and other playlists, and counts as one episode. A later cap counts
  its playing time, and may cut it shorter or pass it over.
- A part of a serial's episode holds back the later ones, whichever source offers them. In
  `take_turns`, they still use up their source's turns.
- Play each item from `position_seconds` to `stop_seconds`, which takes `play_seconds`. Those add up to
  `total_seconds`. `seconds_left` is the time for all the rest of the episode, also in filters and sorts.
- Getting a queue saves nothing, so report `stop_seconds` as your position. For a part that uses up no
  turn, so a rotation resumes the episode.
- An explanation's `cut_at` is the place that last shortened a part in the queue, or else null.

## Picks

`?first=EPISODE_ID` starts a queue with an episode of any show, whether or not the playlist draws on
it. Nothing is saved. An id that no episode has gets 404, and an empty one gets 400.

- Once the sources are mixed, your pick goes in front, whole from your position, and any other copy of
  it is dropped. Playlists that are used as sources know nothing of it.
- Filters keep it. Sorts and `rotate_shows` leave it in front, and arrange the others without it.
- The playlist's caps and the request's count it like any other, so they may cut it or pass it over.
- If it's heard, isn't released, or comes after an unheard episode of its serial, you get the queue
  that you'd get without `first`. If it isn't in that queue, its explanation gives `heard`,
  `not_released` or `waits_for_earlier_episode`, at the playlist's stage `sources`.

## What's proved, and what's only tested

The proofs trust sign-in, the store, and the library's reading of requests and writing of JSON. They
don't rule out a panic.

Proved of every queue that's sent, with or without a pick, against what's stored for the caller (src/playback.stet):
- A serial's episode comes after every earlier one in the store that they haven't heard, and each of
  those plays to its end.
- No episode's id appears twice.
- Each item is a stored episode that's released and unheard. Its position and speed are the
  caller's own, and `seconds_left` is the rest of its audio at that speed, rounded up.
- Its stop is after its position and not past its end, and `play_seconds` is the audio between the two
  at that speed, rounded up.
- The `play_seconds` add up to the total. That's within the `budget_seconds` that's sent, the request's
  budget, and each of the playlist's own caps on time.
- The playlist is the caller's own, or is shared.
- A pick is first and whole if it's released, is unheard, spoils no serial, and would fit each of the
  playlist's own caps and the request's by itself. What happens to other picks is only tested.

The compiler checks that asking for a queue or an explanation saves nothing, with or without a pick.

Proved of the code that fills a queue (src/fill.stet and src/queue.stet):
- An episode is cut only by a cap that asks for parts, and a part is no shorter than the minimum of the
  cap that last cut it. One more second of audio wouldn't have fitted there.
- No later step makes a part longer, or whole again.
- A cap keeps each released, unheard episode that fits its limits, until it cuts one. The exception is
  a serial's episode that has to wait for an earlier one.

What feeds that code is only tested: that it gets the request's `min_part_seconds` and `episodes` as
they were sent, that the right sources are loaded, that a source's part is still a part after mixing,
and that each cap is handed every episode that it should be. It's also only tested that a cap takes
episodes in order, that it cuts a part whenever it should, and that a valid request gets a queue at all.

Proved of every explanation: it gives either an index or at least one reason. That they're the right
ones is only tested, and so is `cut_at`.

Proved of the code that turns a report into progress (src/progress.stet): a finish is accepted whatever
the episode's length, any other report is refused just if it's past the end, and the position is the
one that was sent, or the end if that's sooner. That the route saves it is only tested.

Proved of every route: it adds or changes no episode whose address or time fails the checks in
src/catalog.stet. That those checks refuse just what's described above is only tested. It's also proved
that no route changes your progress in an episode, `updated_at` included, while it stays marked as
finished.

Proved about privacy:
- A queue or an explanation, or the refusal of one, is the same whatever other members' progress,
  speeds, follows and fields are (src/privacy.stet). So others' listening never changes whose turn it
  is. Nothing checks whether the time that a reply takes gives anything away.
- On every route, a member's positions, speeds, fields and unshared playlists are read only for them.
  It's only tested that the other routes don't give away which episodes they've played or given fields,
  or which shows they follow. So is that no route gives away a private playlist, and that the log
  doesn't name what's been heard or picked.
- No route lets anyone change another member's shows, episodes, playlists or listening data.

Checked as the server runs, and tested: the quotas, that numbers are unique within a show, and that
a show's episodes are deleted with it. Each queue also checks that the store gave it a show's
episodes in order of number, with no number twice. The proofs about serials and repeats rely on that.

Only tested:
- Against a plain model (src/model.tests): mixing, whose turn it is, what's set aside, nesting, rotation,
  caps within a source, parts, what follows a pick, filters and sorts on every field, sources that are
  deleted or unshared, and all of an explanation.
- By laws (src/laws.tests): a source gives the same as a playlist of just that source, and deleting
  heard episodes changes no queue. If you keep finishing the first episode of a rotation, or of a
  `take_turns` mix whose sources share no show, and only filters and caps follow it, no show leads
  twice while another show or source waits with an episode that isn't set aside.
  Commutes that end in parts play each second of a rotation once, and a serial's seconds in order.
  A pick that can be played first is either first or absent. Any other pick leaves the queue as it was.
- With drawn requests (src/options.tests and src/requests.tests): that an unknown name in a queue's or an explanation's query,
  or in the body of a `PUT` or `POST` that saves a show, an episode, a playlist or listening data, is
  refused.
- By examples: that each route saves what it's sent, that cycles, bad minimums and bad picks are
  refused, requests that overlap, that data survives crashes, and that earlier releases' episodes and
  playlists still open (test/upgrade.stet).

`slow/largest.py tmp/main` fills a server to its quotas. On four cores, a queue from 200,000
episodes with long accented texts took 2 seconds, or 14 with 40 sorts. Titles that are made of the
costliest characters add about 10.
