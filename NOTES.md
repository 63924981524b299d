# Notes

## Open questions about the spec
- **What happens to a released pack when a translator records a new meaning?** The spec says that
  every released round has one answer under the recorded meanings, and not as of when. We take the
  safer reading: the meaning is always accepted, and a release that it spoils is held back from the
  game until it's sound again. The same goes for new tags and a larger minimum difference.
- **Which of a text's words count?** The child hears them all, so a round needs one answer by the
  words that its translation lists, and again with any of the other recorded words in its text. A
  word that isn't recorded counts for nothing, since we can't tell "the" from a forgotten "red". So
  recording "can" holds back "Can you find the cup?", until the translator marks it
  `only_when_listed`.
- **Should a listed word have to be a whole word?** It may be any part of the text, so that "cup" can be
  listed for "cups". If the word around it is recorded, the round needs one answer by that word too. If
  it isn't, a slip gets through: "Find the colored cup" can list "red", and be released with a red cup
  and an orange one. The alternative is to record and list every form of a word.
- **Should every start of a pack be balanced, or only the whole?** We balance every start, for a child
  who stops early. So with two pictures, each second round's answer is opposite the one before, which
  an older child could learn. The alternative is to shuffle the whole pack's positions.
- **What is a size?** We take it as a number from 1 to 100, the percentage of its card that a picture
  fills. The minimum difference is in those points, and there's one for the whole service.
- **Does the minimum difference apply to "little" as well as to "smaller"?** We apply it to both. If
  little means up to 40, a toddler still can't tell a cup of 40 from one of 41.
- **May a pack mix rounds of two and three pictures?** No, since its positions often couldn't be
  balanced.
- **Which recordings are required?** One of each request that's spoken in the pack. Praise and other
  lines that belong to the game are left to the game.

## Rules that must always hold
1. A toddler who taps a reasonable picture is never told that it's wrong: in every round that the
   game is given, exactly one picture fits the request as it's spoken, and that one is the answer.
2. A toddler never has to tell two pictures apart by less than the editor's minimum difference.
3. Always tapping the same place doesn't win: across a pack, the counts of correct answers in each
   position differ by at most one.
4. No released round is silent, or plays a recording that was made for other words.
5. A toddler only sees pictures that an editor has approved.
6. A proposed replacement comes from the approved collection, can be saved, and really leaves one
   answer.
7. Only an editor approves or releases, and only a language's translators and the editors say what
   its words mean.
8. A recorded meaning is never lost unless someone asks to replace or delete its word.
9. The game is never given a round that the latest list for its request and text shows to be unsound.
10. No wrong picture that the game is given has the same file as its answer.

## Other rules that a user would notice
- There's one team. An editor can't change their own role or remove themselves, and accounts aren't
  deleted. The editor in the settings is added once for each name.
- Ids, tags and languages are in lower-case letters, digits and hyphens. A language has no fallback,
  so pt-br shares nothing with pt.
- A word's spelling ignores case, and how an accent was typed. A request and a spoken text are exact.
  In Turkish and Azerbaijani, record and list words in small letters: one that's spelled with I or İ is
  a separate word, and is only found where the text has that capital.
- Spellings that differ only in their spaces are recorded and deleted apart, but are heard as one word
  with all of their meanings.
- A PUT replaces the whole thing, and the last one that's accepted wins. A word's meanings are compared
  in any order, with defaults filled in, so even widening one needs `replace`.
- Only a picture that was never approved can be deleted, and its id may then be used for another image.
  Only an editor retags an approved picture, which stays approved. A retired one can be approved again.
- Two pictures may have the same file, and may both be wrong ones in a round.
- A round may name pictures, and a pack rounds, that don't exist. Their checks say so.
- Rounds with the same request share a translation, and translations with the same text share a
  recording. A reworded request needs a new translation, and a reworded text a new recording.
- A translation needs a round with its request, and each of its words has to appear in its text. A
  recording needs a translation with its text.
- A WAV's samples are those in its first `data` chunk, so one whose header gives that chunk a size of 0 is
  refused. A recording is only checked as it's uploaded, so an empty one that's already stored counts.
- An unlisted word is found by its recorded spelling. In an alphabet with capitals it has to be a whole
  word, so "cups" isn't "cup". In other scripts it may be any part of the text. Any run of white space
  matches a phrase's space, listed or not, but hyphens and apostrophes are exact. A piece of a listed word doesn't count, as with "bear"
  in "teddy bear". An unlisted word never mends a round, unless it's a longer word around a listed piece.
- A round with no translations isn't reported as sound.
- There are at most three proposals, no two with the same pictures. Those most like the picture that
  they replace come first: by kind, then color, then size. The answer is never replaced. A language is
  left out if its words are missing or don't describe the answer. The search can miss a mend that
  needs two particular pictures at once, as when two languages compare the answer with different ones.
- Only a pack's latest release in a language is kept. It keeps its rounds, requests, texts and
  recordings until the next one, and each release deals the positions anew. A pack can't be deleted
  while it has one. Its title isn't translated.
- Older releases didn't keep their requests. Each of their rounds goes by the request that its draft has
  when a list is saved, or when the server starts. If the draft is gone, the round keeps its list.
- While a release is held back, its recordings and its approved pictures can still be fetched.
- Sizes: 2 to 6 pictures in a round, 200 rounds in a pack, 10 kinds and 10 colors on a picture, 8 recorded
  words in a text, 100 meanings of a word, 300 characters in a request or a title, and 5 MiB in a
  file. A page has up to 200 items, or 20 releases.
- Quotas: 20,000 pictures, 100,000 rounds, 200,000 words, 500,000 translations, 10,000 packs and
  50 GiB of files.
