# Notes

## Rules that must always hold
They hold however many pictures the game asks for.

1. A toddler who taps a reasonable picture is never told that it's wrong. In every round that the game is
   given, exactly one picture fits the request as it's spoken, by the latest list of words for its request
   and text. That picture is the answer, and no wrong one has the same file.
2. A toddler never has to tell two pictures apart by less than the editor's minimum difference.
3. Always tapping the same place doesn't win, even for a child who stops early. Across a pack, and every
   start of it, the counts of correct answers in each position differ by at most one.
4. No released round is silent, or plays a recording that was made for other words.
5. A toddler only sees pictures that an editor has approved.
6. A proposed replacement comes from the approved collection, can be saved, and really leaves one answer.
   A mend changes only rounds that weren't sound, and each one that it changes is then sound.
7. Only an editor approves or releases, and only a language's translators and the editors say what its
   words mean.
8. A recorded meaning is never lost unless someone asks to replace or delete its word.
9. A new release has just the pack's rounds that its language doesn't skip, each with that language's
   pictures, and none from a stale variant. Saving, deleting or mending a language's variants never changes
   a round in another language, or a release that's already out.
10. The game's requests change nothing that's stored. A round that it's given has its released answer and
    only released pictures. Asking again, with nothing changed in between, gives the same reply, even after
    a restart.
11. Recording a new word that a translation doesn't list never makes its round sound.
12. In Turkish and Azerbaijani, capitals never change whether a round is sound.

## Other rules that a user would notice

### The team, names and pictures
- There's one team. An editor can't change their own role or remove themselves, and accounts aren't
  deleted. The editor in the settings is added once for each name.
- Ids, tags and languages are in lower-case letters, digits and hyphens. A language has no fallback, so
  pt-br shares nothing with pt.
- A PUT replaces the whole thing, and the last one that's accepted wins.
- A size is a number from 1 to 100. The minimum difference is in those points, there's one for the whole
  service, and it applies to "little" as well as to "smaller".
- Only a picture that was never approved can be deleted, and its id may then be used for another image.
  Only an editor retags an approved picture, which stays approved. A retired one can be approved again.
- An upload's query may repeat `kind` and `color`, and any name but those and `size` gets 400.
- Two pictures may have the same file, and may both be wrong ones in a round.

### Words
- A word's spelling ignores case, and how an accent was typed. In tr and az, and their regional tags, İ is
  the capital of i, and I of ı. So I doesn't match i there.
- Any run of white space matches a phrase's space, but a space can't be left out, so "teddybear" and
  "teddy bear" are two words. Spellings that differ only in the kind or amount of their white space are
  recorded and deleted apart, but are heard as one word with all of their meanings. Hyphens and apostrophes
  are exact.
- A word's meanings are compared in any order, with defaults filled in, so even widening one needs `replace`.
  Without it, the reply is 409 `drops_meanings`, with the `word` and the `dropped` meanings. A word's
  `unused_tags` are on no picture, so they may be misspelled.
- Doubt counts against a round. A comparison only rules a picture out if another beats it by the minimum
  difference however the words are taken, and an unlisted word never rules one out.
- An unlisted word is found by its recorded spelling. In an alphabet with capitals it has to be a whole
  word, and in other scripts it may be any part of the text. It doesn't count where it's inside a listed
  word, as "bear" is in "teddy bear".
- A listed word may be any part of the text, so "cup" can be listed for "cups". It's also heard as any longer
  word in the text that has its letters, as "hat" is as "that", even if it's spoken alone too. Setting
  `only_when_listed` on "that" stops it.
- A recorded word that's inside one listed word and around another is heard too, but isn't reported as
  unlisted, and doesn't count toward the 8 words. A hundred of those, with 100 meanings each, make a
  200-round pack too slow to release, and it gets 422.

### Rounds, translations and recordings
- A round may name pictures, and a pack rounds, that don't exist. Their checks say so.
- A round's check covers each language that has a translation or a variant. One that skips the round has
  `"skipped":true`, and the round is only `sound` if some language doesn't skip it.
- A request and a spoken text are exact. Rounds with the same request share a translation, and translations
  with the same text share a recording. So a reworded request needs a new translation, and a reworded text a
  new recording. A pack needs no other recordings, since praise and other lines are left to the game.
- A translation needs a round with its request, and each of its words has to appear in its text. A
  recording needs a translation with its text.
- A WAV needs at least one sample, and any other recording 100 bytes, or it gets 415 `bad_type`. A WAV's
  samples are those in its first `data` chunk, so one whose header gives that chunk a size of 0 is refused.

### Variants, proposals and mends
- A variant keeps its round's request, translation and recording. It may be saved for a language that has no
  translation, and may have more or fewer pictures than the draft. Saving a draft keeps its variants, with
  all of their own pictures, and deleting it deletes them. A round's JSON lists them as `variants`.
- A skipped round needs no translation or recording in that language, and doesn't set how many pictures its
  pack's rounds must have. Nor does a round that's missing or stale.
- A variant, even a skip, is stale while the draft's request or answer differs from what it was when the
  variant was saved. The round then isn't skipped, gets no proposals, and stops the language's next release
  until the variant is saved again or deleted. Its text still counts among the recordings that the pack needs.
- Without `?language=…`, proposals are for the draft, in the languages that have no variant.
- There are at most three proposals, no two with the same pictures. Those most like the picture that they
  replace come first: by kind, then color, then size. Any shared kind counts as the same kind. The answer is
  never replaced. A language is left out if its words are missing or don't describe the answer. The search
  only misses a mend that needs two particular new pictures at once, as when two languages compare the
  answer with different ones.
- A mend goes by each round's own check, so it doesn't mend `different_picture_count`, and it leaves a
  skip or a stale variant alone. It searches before it saves, and leaves a round alone if its proposal has
  become out of date in between. It saves all of its variants or none, and releases nothing. A search that
  takes over 5 minutes is stopped, and saves nothing.

### Releases
- Only a pack's latest release in a language is kept. It keeps its rounds, requests, texts and recordings
  until the next one, and each release deals the positions anew. A pack can't be deleted while it has one.
  Its title isn't translated.
- A new meaning, tag or minimum difference is never refused for spoiling a release. While a release is held
  back, its recordings and its approved pictures can still be fetched.
- A corrected list of words may hold a release back or free it, and rewording or deleting the translation
  afterward doesn't undo that. It rewrites every release that it reaches in one change. One that's too large
  to save is refused whole, with 413, as for 2,000 packs of 200 rounds.
- With fewer pictures, a round keeps the earliest wrong picture that's in any sound choice, then the
  earliest that can go with it, and so on. They're shown in their released order. The choice goes by what's
  recorded now, so a new meaning, tag or minimum difference can change it, or leave none. The answers'
  positions stay the same for that release and number of pictures.
- `pictures` is the most that a round may show. A release that's held back is refused for every number, even
  if the picture at fault wouldn't be shown. A bad, empty or repeated `pictures` gets 400, even if the release
  is missing or held back.
- The game's link to a recording serves a single range, and a request for several gets the whole file.
  A range without `If-Range` is sent as a download, which no cache keeps. Pictures, and the team's link
  to the latest take, only serve a range that comes with `If-Range`.

### Data from older builds
- An older build's Turkish and Azerbaijani words go by the spelling that was last saved. Those that now
  match are joined as the server starts, into one word that's `only_when_listed` only if all of them were.
  It keeps all of their meanings, and if that's more than 100, a PUT of it needs `replace`.
- A stored Turkish or Azerbaijani list such as "inek" for the text "INEK" still counts, since the word
  that's spoken hasn't changed. It isn't reported, but it can't be saved again.
- Older releases didn't keep their requests. Each of their rounds goes by the request that its draft has
  when a list is saved, or when the server starts. If the draft is gone, the round keeps its list.
- A recording is only checked as it's uploaded, so an empty one that's already stored counts.

### Sizes and quotas
- There may be 2 to 6 pictures in a round, 200 rounds in a pack, 10 kinds and 10 colors on a picture, 100
  meanings of a word, 300 characters in a request or a title, and 5 MiB in a file. A page has up to 200
  items, or 20 releases.
- The service keeps up to 20,000 pictures, 100,000 rounds, 200,000 words, 500,000 translations, 10,000
  packs and 50 GiB of files.
