# Notes

## Open questions about the spec
- **What happens to a released pack when a translator records a new meaning?** The spec says that
  every released round has one answer under the recorded meanings, and not as of when. We take the
  safer reading: the meaning is always accepted, and a release that it spoils is held back from the
  game until it's sound again. The same goes for new tags and a larger minimum difference.
- **What is a size?** We take it as a number from 1 to 100, the percentage of its card that a picture
  fills. The minimum difference is in those points, and there's one for the whole service.
- **Does the minimum difference apply to "little" as well as to "smaller"?** We apply it to both. If
  little means up to 40, a toddler still can't tell a cup of 40 from one of 41.
- **May a pack mix rounds of two and three pictures?** No, since its positions often couldn't be
  balanced.
- **Which recordings are required?** One of each request that's spoken in the pack. Praise and other
  lines that belong to the game are left to the game.

## Rules that must always hold
1. A toddler who taps a reasonable picture is never told that it's wrong: in every round that the
   game is given, exactly one picture fits the request, and that one is the answer.
2. A toddler never has to tell two pictures apart by less than the editor's minimum difference.
3. Always tapping the same place doesn't win: across a pack, the counts of correct answers in each
   position differ by at most one.
4. No released round is silent, or plays a recording that was made for other words.
5. A toddler only sees pictures that an editor has approved.
6. A proposed replacement comes from the approved collection, and really leaves one answer.
7. Only an editor approves or releases, and only a language's translators and the editors say what
   its words mean.
