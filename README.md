# Rule-built podcast playlists

This is an HTTP service for podcast playlists that fill themselves. Publishers list their shows and
episodes. A listener describes what they want, such as forty minutes for the commute, with fresh news
first and then a rotation of longer shows. The service answers with a *queue* of episodes that fits the
time, going by that listener's progress and playback speed. A *serial* is a show that has to be heard in
order, and a queue never spoils one. If an episode is left out, the service can say which step did it.

The service stores each episode's address, and leaves the playing to the listener's own player.

## Try it: forty minutes for the commute

Build the server, which takes a few minutes, and start it. It serves http://127.0.0.1:8080, and keeps its
data in data/.

```sh
stet build
tmp/main
```

Run the rest in bash, in a second terminal. It needs python3, and curl 7.82 or later. First join as Ann,
and define a few helpers.

```sh
api=http://127.0.0.1:8080
field() { python3 -c "import json, sys; print(json.load(sys.stdin)['$1'])"; }
token=$(curl -s $api/join --json '{"name": "ann", "password": "a long password"}' | field token)
call() { route=$1; shift; curl -s -w '\n' -H "Authorization: Bearer $token" "$api$route" "$@"; }
add() { call "$1" --json "$2" | field id; }
put() { call "$1" -X PUT --json "$2" > /dev/null; }
episode() {
  add /shows/$1/episodes '{"number": '$2', "title": "'"$3"'", "length_seconds": '$4',
    "published_at": "'$(date -u +%FT%TZ)'", "audio_url": "https://audio.example/'$2'.mp3"}'
}
queue() {
  call "/playlists/$1/queue$2" | python3 -c 'import json, sys
items = json.load(sys.stdin)["items"]
print(", ".join("{title} {position_seconds}-{stop_seconds}".format(**item) for item in items))'
}
```

Any member can publish, so Ann publishes a news show and a serial. She then builds her commute from two
smaller playlists. The comments show what each command prints: the episodes, and the seconds of each to play.

```sh
news=$(add /shows '{"title": "Morning News", "category": "news", "serial": false}')
saga=$(add /shows '{"title": "The Saga", "serial": true}')
today=$(episode $news 1 Today 600)
one=$(episode $saga 1 "Chapter 1" 2700)
two=$(episode $saga 2 "Chapter 2" 900)

fresh=$(add /playlists '{"name": "Fresh news", "sources": [{"show": "'$news'"}], "steps": [
  {"filter": {"all_of": [{"field": "age_seconds", "op": "at_most", "value": 86400}]}},
  {"sort": {"by": "age_seconds"}}, {"cap": {"episodes": 2}}]}')
long=$(add /playlists '{"name": "Long shows", "sources": [{"show": "'$saga'"}],
  "steps": ["rotate_shows"]}')
commute=$(add /playlists '{"name": "Commute",
  "sources": [{"playlist": "'$fresh'"}, {"playlist": "'$long'"}],
  "steps": [{"cap": {"seconds": 2400}}]}')

queue $commute    # Today 0-600
```

Chapter 1 is too long for the time that's left. Chapter 2 would fit, but its explanation gives the reason
`waits_for_earlier_episode`. At a higher speed, Chapter 1 fits.

```sh
call /playlists/$commute/explain/$two
put /me/speed '{"speed": 1.5}'
queue $commute    # Today 0-600, Chapter 1 0-2700
put /me/speed '{"speed": 1}'
```

To fill the spare time with part of an episode, give the shortest part that's worth playing. Once Ann has
reported her progress, the next queue resumes where she stopped.

```sh
drive=$(add /playlists '{"name": "Drive",
  "sources": [{"playlist": "'$fresh'"}, {"playlist": "'$long'"}],
  "steps": [{"cap": {"seconds": 2400, "min_part_seconds": 300}}]}')

queue $drive    # Today 0-600, Chapter 1 0-1800
put /me/progress/$today '{"finished": true}'
put /me/progress/$one '{"position_seconds": 1800}'
queue $drive    # Chapter 1 1800-2700, Chapter 2 0-900
```

She can also pick an episode to start with, and have the playlist fill the rest of the time.

```sh
talk=$(episode $(add /shows '{"title": "Interviews", "serial": false}') 1 "A Long Talk" 1200)
queue $drive "?first=$talk"    # A Long Talk 0-1200, Chapter 1 1800-2700, Chapter 2 0-300
```

## How a playlist becomes a queue

A playlist mixes the episodes of its sources into one list, and passes that through each of its steps. The
request's own cap comes last.

### Sources

A source is `{"show": ID}`, `{"playlist": ID}` or `"following"`, which is every show that the listener
follows. A playlist's `mix` is either `"in_order"`, the default, which puts one source after another, or
`"take_turns"`, which takes one episode from each source in turn.

Episodes that are heard, not yet released or behind an unreleased episode of their serial are dropped, and
use up no turn. If several sources give an episode, the first copy is kept.

### Steps

| Step | What it does |
|-|-|
| `{"filter": {all_of?, any_of?, none_of?}}` | It keeps the episodes that meet its conditions. Each list holds conditions of the form `{field, op, value}`, where `op` is `equals`, `below`, `at_most`, `at_least`, `above` or `contains`. |
| `{"sort": {by, descending?}}` | It sorts by a field. A serial keeps the places that it gets, but fills them in order. |
| `"rotate_shows"` | It has the shows take turns, starting with the one where you finished an episode longest ago, or never. |
| `{"cap": {seconds?, episodes?, per_show?, min_part_seconds?}}` | It takes each episode that still fits, and passes over the others, unless it can end with a [part](#parts). A null means no limit. |

The fields are `title`, `show_title`, `category`, `serial`, `started`, `number`, `length_seconds`,
`seconds_left`, `age_seconds`, and `my.NAME` for your own. Text is compared and sorted by code point,
without regard to case, so "Émile" follows "Zoo", and "10" is before "9".

If a step leaves out an unheard episode of a serial, the later ones are left out too. To skip that episode,
mark it as finished.

### The queue and its explanations

A queue is `{items, total_seconds, budget_seconds, unavailable}`. Each item is an episode, which you play
from `position_seconds` to `stop_seconds`. That takes `play_seconds` at its `speed`, and those add up to
`total_seconds`. An item's `seconds_left` is the time for all the rest of the episode, as it is in filters
and sorts.

An explanation gives an episode's `index` in the queue, or says why it's `left_out`. It names the playlist,
the stage (`sources`, `step` or `request`) and the step, counted from 0. Its reason is `not_in_sources`,
`heard`, `not_released`, `filtered_out`, `does_not_fit`, `episode_limit`, `show_limit` or
`waits_for_earlier_episode`, which comes with that episode's id.

Both routes take these options. Any other gets 400, which names it.

| Option | What it does |
|-|-|
| `seconds`, `min_part_seconds` | They form the request's cap, with `episodes`. |
| `episodes` | It's 1,000 by default, and may be from 1 to 10,000. |
| `first` | It [picks](#picks) the episode to start with. |

### Parts

A cap with `min_part_seconds` may end with a *part* of an episode. The minimum is a whole number from 1 to
1,000,000,000, and needs `seconds` beside it. When only the time keeps an episode out, the cap tries a part
that starts at your position, and has the most whole seconds of audio that fit at your speed. If that plays
for at least `min_part_seconds`, the cap takes it and nothing after it. Otherwise it passes the episode
over, and goes on.

- A part stays a part in later steps and other playlists, and counts as one episode. A later cap counts its
  playing time, and may cut it shorter or pass it over.
- A part of a serial's episode holds back the later ones, whichever source offers them. In `take_turns`,
  they still use up their source's turns.
- Getting a queue saves nothing, so report `stop_seconds` as your position. After a part, that report uses
  up no turn, so a rotation resumes the episode.
- An explanation's `cut_at` is the place that last shortened a part in the queue, or else null.

### Picks

`?first=EPISODE_ID` starts a queue with your *pick*, which may be of any show, whether or not the playlist
draws on it. An id that no episode has gets 404, and an empty one gets 400.

- Once the sources are mixed, your pick goes in front, whole from your position, and any other copy of it
  is dropped. Playlists that are used as sources know nothing of it.
- Filters keep it. Sorts and `rotate_shows` leave it in front, and arrange the others without it.
- The playlist's caps and the request's count it like any other, so they may cut it or pass it over.
- If it's heard, isn't released, or comes after an unheard episode of its serial, you get the queue that
  you'd get without `first`. If it isn't in that queue, its explanation gives `heard`, `not_released` or
  `waits_for_earlier_episode`, at the playlist's stage `sources`.

### Turns

Turns go on from one commute to the next. In `take_turns`, the source that has waited longest goes first,
and the sources keep that order in every round. A source's last turn is when you last finished an episode of
any show that it can give you now. One that has had no turn comes before those that have, and ties keep the
order in which they're written.

So two sources that draw on one show can tie, and the first then leads each time. And a source of many shows
may lead several commutes in a row. If it gives a different show each time, or each of its shows has just one
episode left, it can lead once for every such show before another source does.

In `take_turns` and `rotate_shows`, an episode is *set aside* if that playlist's later filters and caps would
leave it out even if it were alone, serial order apart. So are the later episodes of its serial. An episode
that those caps would take as a part isn't set aside. For the playlist that you ask for, the request's cap
counts too. What's set aside takes no turn, and doesn't count in deciding who has waited longest. It comes
after all the others, so an explanation names the step that leaves it out.

Setting aside has three limits:

- A playlist that's used as a source knows nothing of the steps outside it. So an episode that's too long
  for an outer cap, or that an outer filter drops, still uses up its turn in the source.
- An episode that fits alone, but not after others, still uses up its turn.
- Finding what's set aside doesn't count toward the quota of ten million episodes, which
  [NOTES.md](NOTES.md) gives. So many playlists with very many conditions after their turns can get 504
  after 30 seconds.

Parts get round the first two: give the cap a `min_part_seconds`, and it plays part of a long episode instead
of passing it over. So does a filter on `seconds_left` in the playlist that takes the turns, if it keeps only
episodes that are short enough for the outer cap, or for the time that the others leave. An outer filter can
be moved into the source.

## Routes

Bodies are JSON, and a name with `?` may be left out. All routes but `/join`, `/login` and `/healthz` need a
bearer token. A list is sent as `{items, next}`, and takes `?limit=`, from 1 to 200, and `?from=NEXT`. An
error is `{error, message}`. [NOTES.md](NOTES.md) has the quotas and the finer rules.

| Route | Body or purpose |
|-|-|
| `POST /join`, `/login` | Send `{name, password}`, and get a `token`. |
| `POST /logout`, `DELETE /me` | Leaving takes `{password}` if the session is over ten minutes old. |
| `GET POST /shows`, `GET PUT DELETE /shows/:id` | A show is `{title, serial, category?}`. |
| `GET /me/shows` | This lists the shows that you publish. |
| `GET POST /shows/:id/episodes`, `GET PUT DELETE /episodes/:id` | An episode is `{number, title, length_seconds, published_at, audio_url}`. |
| `GET PUT /me/speed` | Send `{speed}`, from 0.25 to 5, with up to two decimals. |
| `GET /me/following`, `PUT DELETE /me/following/:show` | Send `{speed?}`, which overrides your usual speed for that show. |
| `GET /me/progress`, `GET PUT DELETE /me/progress/:episode` | A report of progress is `{position_seconds?, finished?}`. |
| `GET /me/fields`, `GET PUT DELETE /me/fields/:subject` | Send `{"fields": {"rating": 5}}` for a show or an episode. A value is a whole number, text or a Boolean. |
| `GET POST /playlists`, `GET PUT DELETE /playlists/:id` | A playlist is `{name, sources, mix?, steps?}`. |
| `PUT DELETE /playlists/:id/sharing` | This lets any member who has the id play the playlist or build on it, or stops them. `PUT` takes no body or `{}`, and any other gets 400. |
| `GET /playlists/:id/queue` | This gives the playlist's queue. |
| `GET /playlists/:id/explain/:episode` | This says where the episode is in that queue, or why it's left out. |

### Reports of progress

An episode is *heard* once you've finished it, for which a player should send `"finished": true`. A report
without that is a finish only if its position is the episode's end as it now stands. So if such a report is
sent again after the publisher has lengthened the episode, the rest of the episode comes back.

With `"finished": true`, a position past the end is taken as the end, since the publisher may have trimmed the
episode. Without it, such a position gets 400. Any position over 1,000,000 gets 400.

Finishing an episode that's already marked as finished gets 200 with the progress as it stands, and changes
nothing. Any other report replaces the one before, even if it's further back.

### An episode's address and time

An `audio_url` begins with `http://` or `https://`, and has at most 2,000 bytes. It's refused with 400 if it
holds white space or a control character, or has nothing between its `//` and the next `/`, `?`, `#` or its
end. So is a `published_at` that's outside the years 1 to 9999 in UTC. An episode that was saved before these
rules is listed and played as it is, until its publisher corrects or deletes it.

## Running a server for others

`HOST`, `PORT` and `DATA` change where the server listens and keeps its data, and `HOSTS` lists the names that
it answers to.

- Members are trusted not to fill the server. Anyone who can reach it can join, and the quotas let one member
  store about 6 GB of episodes. Once memory is nearly full, nobody can add anything.
- The log may show when someone listens, but never to what.
- If the data file loses its end after a kill, the server starts without the lost changes.
- A release from before `min_part_seconds` may refuse this one's data, so back it up before you upgrade.

`slow/largest.py tmp/main` fills a server to its quotas, and times the costliest requests. On four cores, a
queue from 200,000 episodes with long accented texts took 2 seconds, or 14 with 40 sorts. Titles that are made
of the costliest characters add about 10.

## What's proved, and what's only tested

Each row below is one rule, and says how sure it is.

- **Proved** means that `stet prove` shows it for every input. The proofs trust sign-in, the store, and the
  library's reading of requests and writing of JSON. They don't rule out a panic.
- **Checked** means that the server tests it as it runs, and refuses to go on with a request that breaks it.
- **Tested** means that only `stet test --scripts` tries it. The *model* is a plain version of queues and
  explanations, which is compared with the real one in thousands of random worlds (src/model.tests). The
  *laws* are tried in such worlds without the model (src/laws.tests).

Anything that isn't listed is at most tested.

### Every queue that's sent

The proved rules here hold with or without a pick, against what's stored for the caller (src/playback.stet).

| Rule | How sure |
|-|-|
| A serial's episode comes after every earlier one that you haven't heard, and each of those plays to its end. | Proved |
| No episode appears twice. | Proved |
| Each item is a stored episode that's released and unheard, with your own position and speed. | Proved |
| An item's stop is after its position, and not past its end. | Proved |
| `play_seconds` is the audio up to the stop, and `seconds_left` is all the rest, at your speed and rounded up. | Proved |
| The `play_seconds` add up to the total. That's within the `budget_seconds` that's sent, the request's `seconds`, and each of the playlist's own caps on time. | Proved |
| The playlist is your own, or is shared. | Proved |
| Asking for a queue or an explanation saves nothing. | Proved, by the compiler |
| The store gives a show's episodes in order of number, with no number twice. The proofs about serials and repeats rely on that. | Checked |
| A valid request gets a queue at all. | Tested |

### Sources, steps and turns

| Rule | How sure |
|-|-|
| The right sources are loaded and mixed, including playlists, and sources that are deleted or unshared. | Tested, by the model |
| Filters, sorts and rotations do what's described above, on every field. | Tested, by the model |
| The right source or show has the turn, and the right episodes are set aside. | Tested, by the model |
| If you keep finishing the first episode of a rotation, or of a `take_turns` mix whose sources share no show, and only filters and caps follow it, no show leads twice while another show or source waits with an episode that isn't set aside. | Tested, by a law |
| A source gives the same as a playlist of just that source. | Tested, by a law |
| Deleting heard episodes changes no queue. | Tested, by a law |
| A cycle of playlists is refused. | Tested |

### Caps and parts

The proved rules here are about the code that fills a queue (src/fill.stet, src/steps.stet,
src/admission.stet and src/queue.stet), and not about what feeds it.

| Rule | How sure |
|-|-|
| A cap keeps each released, unheard episode that it's handed and that fits its limits, until it cuts one. The exception is a serial's episode that has to wait for an earlier one. | Proved |
| An episode is cut only by a cap that asks for parts, and a part is no shorter than the minimum of the cap that last cut it. | Proved |
| Where a part is cut, one more second of audio wouldn't have fitted. | Proved |
| No later step of a playlist makes a part longer, or whole again. | Proved |
| The request's `episodes` and `min_part_seconds` reach its cap as they were sent. | Tested, by the model |
| Each cap, also within a source, is handed every episode that it should be, takes them in order, and cuts a part whenever it should. | Tested, by the model |
| A source's part is still a part after mixing. | Tested, by the model |
| Commutes that end in parts play each second of a rotation once, and a serial's seconds in order. | Tested, by a law |

### Picks and explanations

| Rule | How sure |
|-|-|
| A pick is first and whole if it's released, is unheard, spoils no serial, and would fit each of the playlist's own caps and the request's by itself. | Proved |
| Any other pick that can be played first is either first or absent. One that can't leaves the queue as it was. | Tested, by a law |
| The right episodes follow a pick. | Tested, by the model |
| An explanation gives either an index or at least one reason. | Proved |
| Its index, its reasons and its `cut_at` are the right ones. | Tested, by the model |

### Privacy

| Rule | How sure |
|-|-|
| A queue or an explanation, or the refusal of one, is the same whatever other members' progress, speeds, follows and fields are (src/privacy.stet). So their listening never changes whose turn it is. | Proved |
| On every route, your positions, speeds, field values and unshared playlists are read only for you. | Proved |
| No route lets anyone change another member's shows, episodes, playlists or listening data. | Proved |
| The other routes don't give away which episodes you've played or given fields, or which shows you follow. | Tested |
| No route gives away that you have a private playlist. | Tested |
| The log doesn't name what you've heard or picked. | Tested |
| The time that a reply takes gives nothing away. | Neither proved nor tested |

### Requests and stored data

| Rule | How sure |
|-|-|
| The code that turns a report into progress accepts `"finished": true` whatever the episode's length, and refuses any other report just if it's past the end. The position is the one that was sent, or the end if that's sooner (src/progress.stet). | Proved |
| No route changes your progress in an episode, `updated_at` included, while it stays marked as finished. | Proved |
| No route adds or changes an episode whose address or time fails the checks in src/catalog.stet. | Proved |
| The quotas are kept, numbers are unique within a show, and a show's episodes are deleted with it. | Checked |
| The checks in src/catalog.stet refuse just the addresses and times that are described above. | Tested |
| Each route saves what it's sent, including a report of progress, also when requests overlap. | Tested |
| An unknown name is refused in a queue's or an explanation's query, and in the body of a `PUT` or `POST` that saves a show, an episode, a playlist or listening data. So is a bad minimum or a bad pick. | Tested |
| Data survives crashes, and earlier releases' episodes and playlists still open. | Tested |
