# Reviews

## 2027-01-08, at 2ce5106: no bug found

Tried on the built server, over HTTP:
- 11,325 queues and 100,065 explanations in 1,526 random worlds, against a separate model. They mixed
  picks, parts, serials, nesting, sharing, speeds, accented text, resized and deleted episodes, and
  restarts. With reports of progress 2 ms apart they all agreed. For closer ones, see question 3.
- Odd queries, numbers, times, addresses and titles, paging by one, and another member's cursor.
- A stranger, another member, a repeated idempotency key, and whether the log names what's heard.
- Races for an episode's number, to make a cycle, and between a pick and its show's deletion.
- A kill just after a member with 500 large playlists left, and joining again under that name.
- 100 nested playlists, and 200,000 episodes. A queue from those took under a second, or 17 s with a
  sort of the costliest titles. Of 16 at once with 40 sorts each, 6 got 504 after 30 s, while another
  member was answered within 0.2 s.

### For the owner to decide

Each was seen. None breaks SPEC.md, README.md or NOTES.md, but each could hurt a listener.

1. **Should a queue say that it has ignored a pick?** With the serial's S1 unheard, `?first=S2` gets
   200 and the very reply that it gets without `first`, though the ticket puts any unheard, released
   pick in front (NOTES.md's open question). Only an explanation says why. If the playlist is S, capped
   at one episode, that says that S2 waits for S1, which is in the queue, and doesn't name the cap.
2. **Should a late or repeated report undo progress?** `{"position_seconds": 300}` after
   `{"finished": true}`, as from a second device, puts the episode back in the queue.
   `{"finished": false}` alone resets the position to 0. And after finishing A1 and then B1, sending
   A1's report again turns the mix A2, B2 into B2, A2, so A loses its turn.
3. **Should two finishes in one millisecond tie?** Mix A and B by `take_turns` or `rotate_shows`, and
   finish B1 and then A1 back to back, as a nearby client might when it syncs. In 40 of 200 tries both
   got the same `updated_at`, and A2 led, though B had waited longer.
4. **Should a finish be refused if the episode has been shortened?** After a publisher trims 600 seconds
   to 590, `{"position_seconds": 600, "finished": true}` gets 400, and the episode stays unheard.
5. **Should a cap refuse null?** `{"cap": {"seconds": null}}` is saved as `{"cap": {}}`, with no budget,
   though an empty `?seconds=` gets 400. A null `min_part_seconds` is dropped too. A misspelled
   `?second=5` is ignored, so it gave a queue of 3,317 seconds.
6. **Should a gap in a serial hold it back?** If a publisher adds episode 3 first, or deletes an unheard
   episode 1 to upload it again, listeners are given the later ones meanwhile.
7. **Should Turkish text match without regard to case?** `contains` doesn't find "istanbul" in
   "İstanbul", or "ışık" in "IŞIK". That's Unicode's default rule.

A pick also counts toward the ten million episodes that steps are handed, so a playlist that's exactly
at that quota (49 sources of 200,000 and a cap) gets 422 with a pick from another show.

## 2027-01-08, at 967faf8: one bug

This looked where the review above didn't. Tried on the built server, over HTTP:
- Weeks of commutes, with filters and caps after a mix or a rotation, and README.md's examples.
- Data from builds of 526b7cc and 50b7f00, a linked data folder, and a second server on the same data.
- A data file that's cut short, emptied, altered or missing, and one that can't grow. 14 kills among
  380,000 writes, one of them while the log was being rewritten, lost no write that had been answered.
- Leaving during writes, logging out before a kill, and two members with one idempotency key.
- Unknown, doubled and null names in bodies, the years 1 and 9999 in a sort, paging by the costliest
  titles, cache headers, and what the log says of refused reports.
- Deleting the largest show (0.3 s), 2,000 steps over 200,000 episodes that were nearly all heard (2 s),
  and reports of progress beside eight slow queues (0.02 s at worst).

### Bug: one episode that doesn't fit costs its source every turn

**Input.** Shows A, B and C aren't serials, and have ten released episodes each. All are 1,800 seconds
long, except B1, which is 2,700. A new listener saves this playlist. Each day they get its queue, and
mark its one episode as finished.

    {"name": "Commute", "sources": [{"show": A}, {"show": B}, {"show": C}],
     "mix": "take_turns", "steps": [{"cap": {"seconds": 2400}}]}

**Right answer.** B1 is passed over, and B still gets its turns, as in A1, B2, C1, A2, B3, C2. The
sources share no show, B has nine episodes that fit, and from the third day it has waited longest.
NOTES.md's rule 7 says that each source with something to play gets to lead, and README.md's two limits
on turns don't apply. The ticket in 5ec68ce made that rule for this very playlist.

**What it did.** It gave A1, C1, A2, C2 and so on to A10, C10, and B2 only on day 21, once A and C had
run out. So B never plays while either of them keeps up with the listener. B2's explanation is
`does_not_fit`, and doesn't mention B1. With a B1 of 1,800 seconds, it gave A1, B1, C1, A2, B2, C2.

B is also missing from the first 20 days:
- with `?seconds=2400` in place of the cap
- with a filter for a `length_seconds` of at most 2,400 before the cap, so that B1 is filtered out
- with `in_order` and `rotate_shows` before the cap

B does get its turns if B1 is filtered out inside its source, or before `rotate_shows`. Each single
queue follows README.md's steps, so the owner may have to choose between those and rule 7.

### For the owner to decide

Each was seen. The numbers go on from the review above.

8. **Should picking an episode ever remove it?** Sample is the serial S, whose S1 has 2,520 seconds,
   with `{"cap": {"seconds": 1000, "min_part_seconds": 1}}`. Walk is Sample and Q, capped at 1,400, and
   gives S1 0–1000, Q1, Q2. With `?first=S1` it gives just Q1, Q2. NOTES.md allows that.
9. **Should a sort by age tell apart episodes from the same second?** Publish two at 00:00:00.100 and
   00:00:00.600, sort by `age_seconds`, and cap at one episode. With nothing changed, 20 of 40 queues
   gave the older one and 20 the newer.
10. **Should sharing refuse a body?** `PUT /playlists/:id/sharing` with `{"shared": false}` gets 204,
    and shares the playlist. Other routes refuse a name that they don't know.
11. **Should another member's edit be able to stop my playlist?** Ann's C draws on Pat's shared D, and
    Pat's B draws on C until Ann unshares it. Pat then makes B the source of D, which gets 200. Ann's
    C now gets 409 `cycle`, which names no playlist. NOTES.md allows that.

If the server is killed and its data file then loses its end, as in a copy that was cut short, it starts
without the lost changes. Its log says only that it removed an incomplete line. After a clean stop, it
refuses such a file.

The claims of `admit` don't say that a cap takes episodes in order. In a scratch copy, one that offered
the last episode ahead of the second still proved all 8. The real code keeps the order, but README.md
calls it proved that "a cap keeps each released, unheard episode that fits its limits".
