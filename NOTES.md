# Notes

## Rules that must always hold

1. I'm never given a serial's episode unless every earlier one that I haven't heard plays to its end
   before it in the same queue.
2. No episode is in my queue twice.
3. If I play each item from its position to its stop, at my speed, I never run over any budget. My
   pick counts toward the playlist's caps and the request's.
4. My queues and my turns go by my own listening alone, also in a shared playlist, and nobody else
   can learn what I've heard.
5. If an episode isn't in my queue, I can find out which step left it out.
6. Nobody else can change my shows, my playlists or my progress.
7. If I keep finishing the first episode of a `take_turns` mix whose sources share no show, and only
   filters and caps follow it, each source with an episode that isn't set aside gets to lead.
8. No episode is newly saved with an address or a time that README.md says is refused.
9. I get a part only where a cap asked for one, and it's never shorter than the minimum of the cap
   that last cut it.
10. Picking an episode saves nothing, so my next queue without `first` is what it would have been.
11. I'm never sent a queue for a request that has an unknown option.
12. Sending a finish again never changes any of my queues. A report without `"finished": true` is a
    finish only if its position is the episode's end as it now stands.

## Other rules

Catalog
- Every member can see every show and episode, even before its release.
- Numbers alone give a serial's order. A gap holds nothing back, and nor does a deleted episode.
- Leaving deletes all of a member's shows and playlists. Other listeners keep their progress, fields
  and follows for a deleted show or episode until they delete them.

Listening
- A finished episode stays heard if it's made longer. If an episode is trimmed to end at or before
  the listener's position, it counts as heard while that lasts.
- A finish uses up its show's turn in every rotation and mix, even if the episode is later deleted,
  unless the first release saved that progress.
- Two finishes in one millisecond tie, so neither show has waited longer than the other.
- An episode takes any of the listener's fields that it lacks from its show.

Sources
- A show's episodes start out in order of number, and followed shows in order of title.
- A playlist that's used as a source gives the queue that it would give by itself, so it can't
  supply the later episodes of a serial for another source to complete.
- A source has to exist when its playlist is saved or shared. If it's later deleted or unshared, it
  gives nothing, and the queue lists it as `unavailable`.
- A playlist can be shared only if the playlists among its sources are. Unsharing is always allowed.
- A cycle is refused with 409 when it's saved, or when it's played if its author couldn't see it all.
- In `take_turns`, an episode that another source has already given still uses up its source's turn.
- Each source's copy of an episode is set aside or not by itself, so a part that fits takes its turn
  even if another source's whole copy doesn't. What's set aside keeps the order that it had, source by
  source.

Filters and sorts
- A shared playlist reads the listener's own fields. So a shared "my five stars" is empty for someone
  who has rated nothing.
- A condition on a field that's missing, or that holds another kind of value, is false. An empty list
  of conditions asks for nothing.
- Case is folded by Unicode's default rule, not the Turkish one, so "istanbul" isn't found in
  "İstanbul".
- A sort keeps ties in order and puts missing values last. Booleans go before numbers, and those
  before text.
- A sort by age goes by whole seconds, so episodes from one second may swap between requests.

Parts
- A cap stops only at a part that it has cut itself. It goes on after one that it was handed and that
  fits.
- A serial's episode that doesn't fit, and also waits for an earlier one, isn't cut.
- `min_part_seconds` limits only the part. What's left for next time may be as short as a second.

Picks
- A pick that replaces a source's part no longer holds back its serial in that mix.
- Only caps can set a pick aside, going by all the rest of the episode. It stays in front, but then its
  source's copy uses up no turn, and the rest of its serial is set aside.
- A pick that a cap passes over is gone, and doesn't go back to the place that its source gave it.

Explanations and options
- An explanation blames the last playlist that had the episode. If several sources each left it
  out, it gives a reason for each. A pick that can't be played first has just one reason.
- If several reasons apply at one step, the first of these is given: heard, not released, filtered
  out, the limit on episodes, the limit for each show, the time, an earlier episode.
- `waits_for` is the serial's earliest unheard episode that's missing there, or is there only in part.
  For a pick that can't be played first, it's the serial's earliest unheard episode, even if the queue
  has that.
- If a query has several unknown options, the first is named, ahead of any bad value. A name is
  compared once its percent escapes are decoded. An option that's given twice gets 400.

Quotas
- A member has at most 200 shows, 500 playlists, 2,000 follows, progress in 200,000 episodes and
  fields on 20,000 subjects, and a show has at most 10,000 episodes. More get 409.
- A playlist has at most 100 sources and 20 steps, and each of a filter's lists 20 conditions. A
  subject has at most 20 fields, whose texts have at most 200 bytes. A body has at most 64 KiB.
- A queue draws on at most 100 playlists and 200,000 episodes, heard or not. Its sources, steps and
  conditions are handed at most ten million episodes in all. More gets 422, whoever made its source
  grow. A show that's there only for a pick doesn't count toward the 200,000, but the pick counts
  toward the ten million.
- A member has at most 16 requests open at once. More get 429.
