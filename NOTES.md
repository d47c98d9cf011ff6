# Notes

## Open questions about the spec

- **Does an earlier episode hold a later one back if it isn't in the queue at all?** We say yes.
  If a filter or a budget leaves out an unheard episode of a serial, the later ones are left out
  too. A listener who wants to skip an episode marks it as finished.
- **Whose own fields does a shared playlist read?** The listener's, like their progress and speed.
  An author's fields could give away what they have heard.
- **May a queue end with part of an episode?** We say no. An episode whose remainder doesn't fit is
  passed over, and later ones that do fit are taken.

## Rules that must always hold

1. I'm never given a serial's episode unless every earlier one that I haven't heard comes before it
   in the same queue.
2. No episode is in my queue twice.
3. My queue never takes longer than its budget, from where I left off and at my speed.
4. A shared playlist runs on my own progress, and nobody else can learn what I've heard.
5. If an episode isn't in my queue, I can find out which step left it out.
6. Nobody else can change my shows, my playlists or my progress.
