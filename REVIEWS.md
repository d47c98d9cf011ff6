# Reviews

## 2027-01-08, at 2ce5106: no bug found

Tried on the built server, over HTTP:
- 11,325 queues and 100,065 explanations in 1,526 random worlds, against a separate model. They mixed
  picks, parts, serials, nesting, sharing, speeds, accented text, resized and deleted episodes, and
  restarts. With reports of progress 2 ms apart they all agreed. For closer ones, see question 3.
- Odd queries, numbers, times, addresses and titles, paging by one, and another member's cursor.
- A stranger, another member, a repeated idempotency key, and whether the log names what's heard.
- Races for an episode's number, to make a cycle, and between a pick and its show's deletion.
- A kill just after a member with 500 large playlists left, and joining again under that name.
- 100 nested playlists, and 200,000 episodes. A queue from those took under a second, or 17 s with a
  sort of the costliest titles. Of 16 at once with 40 sorts each, 6 got 504 after 30 s, while another
  member was answered within 0.2 s.

### For the owner to decide

Each was seen. None breaks SPEC.md, README.md or NOTES.md, but each could hurt a listener.

1. **Should a queue say that it has ignored a pick?** With the serial's S1 unheard, `?first=S2` gets
   200 and the very reply that it gets without `first`, though the ticket puts any unheard, released
   pick in front (NOTES.md's open question). Only an explanation says why. If the playlist is S, capped
   at one episode, that says that S2 waits for S1, which is in the queue, and doesn't name the cap.
2. **Should a late or repeated report undo progress?** `{"position_seconds": 300}` after
   `{"finished": true}`, as from a second device, puts the episode back in the queue.
   `{"finished": false}` alone resets the position to 0. And after finishing A1 and then B1, sending
   A1's report again turns the mix A2, B2 into B2, A2, so A loses its turn.
3. **Should two finishes in one millisecond tie?** Mix A and B by `take_turns` or `rotate_shows`, and
   finish B1 and then A1 back to back, as a nearby client might when it syncs. In 40 of 200 tries both
   got the same `updated_at`, and A2 led, though B had waited longer.
4. **Should a finish be refused if the episode has been shortened?** After a publisher trims 600 seconds
   to 590, `{"position_seconds": 600, "finished": true}` gets 400, and the episode stays unheard.
5. **Should a cap refuse null?** `{"cap": {"seconds": null}}` is saved as `{"cap": {}}`, with no budget,
   though an empty `?seconds=` gets 400. A null `min_part_seconds` is dropped too. A misspelled
   `?second=5` is ignored, so it gave a queue of 3,317 seconds.
6. **Should a gap in a serial hold it back?** If a publisher adds episode 3 first, or deletes an unheard
   episode 1 to upload it again, listeners are given the later ones meanwhile.
7. **Should Turkish text match without regard to case?** `contains` doesn't find "istanbul" in
   "İstanbul", or "ışık" in "IŞIK". That's Unicode's default rule.

A pick also counts toward the ten million episodes that steps are handed, so a playlist that's exactly
at that quota (49 sources of 200,000 and a cap) gets 422 with a pick from another show.
