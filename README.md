# Picture Rounds With One Answer

An HTTP service that releases picture-choice rounds for a toddler game. Authors tag pictures and draft
rounds, translators record everything their words can mean, and the service finds the rounds that are
ambiguous in some language and proposes other pictures. A language may have its own variant of a round,
or skip it. An editor releases a pack for each language, with its answers' positions balanced and every
request recorded. The game may ask for fewer pictures, so one release serves younger children too.

## Run it

    stet build
    EDITOR_NAME=edna EDITOR_PASSWORD='a long password' tmp/main

It listens on `HOST` (127.0.0.1) and `PORT` (8080), and keeps its data in `DATA` (data/).

In Japanese, *aoi* can mean blue or green. With blue.png, green.png, red.png and voice.wav at hand:

```sh
url=127.0.0.1:8080
token=$(curl -s $url/login --json '{"name":"edna","password":"a long password"}' |
  sed 's/.*"token":"\([^"]*\)".*/\1/')
api() { method=$1 route=$2; shift 2; curl -s -w '\n' -X $method -H "Authorization: Bearer $token" "$url$route" "$@"; }

for color in blue green red; do
  api POST "/pictures/$color-cup?kind=cup&color=$color&size=50" --data-binary @$color.png
  hash=$(sha256sum $color.png | cut -c1-64)
  api PUT /pictures/$color-cup/approval --json '{"kinds":["cup"],"colors":["'$color'"],"size":50,"sha256":"'$hash'"}'
done
api PUT /rounds/blue --json '{"request":"Find the blue cup","answer":"blue-cup","others":["green-cup"]}'
api PUT /languages/ja/words/aoi --json '{"meanings":[{"color":"blue"},{"color":"green"}]}'
api PUT /languages/ja/words/koppu --json '{"meanings":[{"kind":"cup"}]}'
api PUT /languages/ja/translations --json '{"request":"Find the blue cup","text":"Aoi koppu wa?","words":["aoi","koppu"]}'

api GET /rounds/blue/check                       # green-cup also fits, because aoi can mean green
api GET '/rounds/blue/replacements?language=ja'  # swap it for red-cup

# Other languages still get the green cup.
api PUT /rounds/blue/variants/ja --json '{"answer":"blue-cup","others":["red-cup"]}'
api PUT '/languages/ja/recording?text=Aoi+koppu+wa%3F' --data-binary @voice.wav
api PUT /packs/colors --json '{"title":"Colors","rounds":["blue"]}'
api POST /releases/colors/ja
curl -s $url/releases/colors/ja    # what the game reads, with no login
```

## When a picture fits

A picture has kinds, colors and a size, which is the percentage of its card that it fills. A meaning
has any of `kind`, `color`, `min_size`, `max_size` and `compare` (`bigger` or `smaller`), and all of
its parts apply. So "little" might be `[{"max_size":40},{"compare":"smaller"}]`. Record what the
word's *sound* can mean, as with pear and pair.

A picture fits if it has one of the meanings of every word. Doubt counts against the round: a
comparison rules a picture out only if another beats it by the minimum difference however the words
are taken. A round is checked by the words that its translation lists, and again with any or all of
the other recorded words in its text. Wherever a listed word is spoken inside a longer one that's recorded
or listed, as "blue" may be in "blueish", a child may hear either. So the round is also checked with each
longer word in its piece's place, in any combination. **A phrase that only overlaps a listed one doesn't
take its place.** If "the sea green cup" lists "green cup", a blue cup passes as a wrong picture, even
though "sea green" can mean blue.

An everyday word, such as "can" or the particle は, can be marked `only_when_listed`. It counts in full
where a translation lists it, and elsewhere as if it weren't recorded, also for the limit of 8 words.
**Forgetting to list a marked word isn't caught.**

A check reports these problems:

| Problem | Meaning |
|-|-|
| `also_fits` | A wrong picture fits too. `because` gives a meaning of each word that it has |
| `same_image` | A wrong picture's file has the same bytes as the answer's, whatever its tags say |
| `too_close` | Only size tells a wrong picture from the answer, and by less than the minimum |
| `answer_does_not_fit` | The words don't pick out the author's answer |
| `no_clear_comparison` | The answer has nothing to be compared with, or doesn't win by the minimum |
| `not_translated`, `unknown_word` | The language lacks the request, or one of its words |
| `unlisted_word` | The text has a recorded word that the translation doesn't list. The problems after it arise once some or all of those words are heard |
| `too_many_words` | The text has more than 8 recorded words, listed or not |
| `unknown_picture`, `not_approved` | A picture isn't in the approved collection |
| `stale_variant` | The draft's request or answer isn't what it was when the language's variant was saved |
| `unknown_round`, `different_picture_count` | A pack's round is gone, or isn't as wide as the first that isn't skipped |

## Variants

A variant gives a round other pictures in one language, or skips it there. It keeps the round's request,
translation and recording. That language's checks, proposals and new releases use its pictures in place
of the draft's. A release that's already out keeps its rounds until the next one.

A skipped round is left out of the language's releases, and needs no translation or recording there. The
rest are balanced among themselves. A pack with every round skipped isn't ready.

A variant, even a skip, is *stale* while the draft's request or answer differs from what it was when the
variant was saved. The round then isn't skipped, gets no proposals, and stops the language's next release
until the variant is saved again or deleted. Saving a draft keeps its variants, and deleting it deletes them.

A mend goes through a pack's rounds that aren't sound in a language, and saves each one's first proposal
as its variant, if that makes it sound. It saves all of those or none, and releases nothing.

## Fewer pictures

With `?pictures=N`, the game gets all of a release's rounds, each with its answer and N - 1 of its wrong
pictures. Those that came earlier in `others` when it was released are preferred, so long as the round is
still sound: "the bigger cup" keeps a cup to be bigger than, even if that was listed last. The answers'
positions are balanced again among the N places. Nothing is stored, and asking again gives the same reply.

If some round has no sound choice of N pictures, the whole pack gets 409 `needs_more_pictures`. A release
that's held back is refused for every N, even if the picture at fault wouldn't be shown.

## Routes

Anyone may `POST /join` and `POST /login` with a `name` and a `password`, and `POST /logout`. An
account can do nothing until an editor adds it to the team. The whole team may use every GET, an
editor may use every route, and a translator writes only in their own languages. Lists take `limit`
and `from`, which is the last page's `next`.

| Route | Who writes | Input, or what it gives |
|-|-|-|
| `GET /team`; `PUT`, `DELETE /team/:name` | editor | `role` (`editor`, `author` or `translator`), and a translator's `languages` |
| `GET`, `PUT /settings` | editor | `min_difference`, from 1 to 99. It starts at 20 |
| `GET /pictures`; `GET`, `POST`, `DELETE /pictures/:id` | author | A PNG, JPEG, GIF or WebP, with `?kind=…&color=…&size=…`. Kinds and colors may repeat, and any other name gets 400 |
| `GET /pictures/:id/image` | | |
| `PUT /pictures/:id/tags` | author | `kinds`, `colors`, `size` |
| `PUT`, `DELETE /pictures/:id/approval` | editor | The tags that the editor checked, and the `sha256` of the image that they saw, which is in a picture's JSON. DELETE retires the picture |
| `GET /rounds`; `GET`, `PUT`, `DELETE /rounds/:id` | author | `request`, `answer`, `others`. A reply also has `variants`, each with its `language`, what was sent, and `stale` |
| `PUT`, `DELETE /rounds/:id/variants/:language` | author, translator | `answer` and `others`, or `{"skip":true}` |
| `GET /rounds/:id/check` | | For each language that has a translation or a variant, or for `?language=…`. One that skips the round has `"skipped":true`, and `sound` needs one that doesn't |
| `GET /rounds/:id/replacements` | | For the draft, in the languages that have no variant. With `?language=…`, for that language's pictures |
| `GET /languages/:language/words`; `PUT`, `DELETE …/words/:spelling` | translator | `meanings`, and `only_when_listed`, which is false if it's left out. If any recorded meaning is missing, it's 409 `drops_meanings` with the `word` and the `dropped` ones, unless `replace` is true. The reply's `unused_tags` are on no picture, so may be misspelled |
| `GET`, `PUT`, `DELETE /languages/:language/translations` | translator | `request`, the spoken `text`, and its `words` that pick out the picture. DELETE takes `?request=…` |
| `GET`, `PUT`, `DELETE /languages/:language/recording?text=…` | translator | A WAV with at least one sample, or an MP3, Ogg, FLAC or M4A of at least 100 bytes. Anything else gets 415 `bad_type` |
| `GET /packs`; `GET`, `PUT`, `DELETE /packs/:id` | editor | `title`, `rounds` |
| `GET /packs/:id/check/:language` | | The rounds' problems, those that are `skipped`, and the recordings that are missing |
| `POST /packs/:id/mend/:language` | author, translator | Gives `mended`, with each `round` and its `swaps`, and the pack's check afterward as `report` |
| `POST`, `DELETE /releases/:pack/:language` | editor | Releases or withdraws. A 409 has the check's `report` |
| `GET /releases`, `/releases/:pack/:language/check` | | Which releases are held back, and why |
| `GET /releases/:pack/:language` | | **Public.** The rounds, each with `answer` (a position from 0) and links to its files. `?pictures=N`, from 2 to 6, shows at most that many in each round, or gets 409 `needs_more_pictures`. A recording's link takes a `Range` |

A release is judged again whenever the game asks for it. If a later meaning, tag, retirement or
minimum difference has spoiled a round, the game gets 409 `held_back` until that's undone or the pack
is mended and released again. Saving a translation replaces the list of words in every released round
that has its language, request and exact text, which may hold a release back or free it. Rewording or
deleting the translation afterward doesn't undo that.

## What's proved, and what's tested

A round is *sound* if its pictures are approved, no wrong one has the answer's file, and it has one answer
under the meanings, tags and minimum difference that are recorded at that moment. src/fairness.stet
defines "one answer".

The proofs trust the store, and are about calls that return. Except where they say "no route", they cover
the function that a route calls, and not the HTTP around it.

**Checked on every call, by a check that's proved.**
- The game is given a whole pack exactly when it's released and every round is sound.
- It's given fewer pictures exactly when it would be given them all, and each round has a sound choice of
  that many. Each round is then sound with just the pictures that are shown.
- An editor can release a pack exactly when the language doesn't skip all of its rounds, and the rest are
  sound, recorded, not stale, and have the same number of pictures. A refusal changes nothing, and a
  release changes nothing else.
- A proposal has as many wrong pictures as the round had. They're approved, all different, and don't have
  the answer's file. They leave one answer in each language that the reply names.
- A mend changes only the rounds that it lists. Each is in the pack, had pictures in the language but
  wasn't sound, and is then sound with the same answer.

**Proved.**
- A sound round has one answer by its listed words, and again with all the other unmarked words that are
  found in its text. No wrong picture fits if a child heeds only some of those others. That nothing else
  makes a round unsound is only tested.
- A sound round still has one answer if each listed word may mean anything that a longer word around it
  means, in any combination. That covers longer words that are listed or found in the text. One that's
  itself inside a listed word is only tested.
- A reasonable tap in a sound round is the answer. A tap is reasonable if the picture has one meaning of
  each listed word, and doesn't lose a comparison by the minimum difference.
- In a sound round, a wrong picture with the answer's kinds and colors differs from it in size by at least
  the minimum. If a word can only mean bigger, or only smaller, the answer has something to be compared
  with, and beats every other picture that the words describe by the minimum.
- In every release, and in the pack that the game is given with any number of pictures, the counts of
  answers in each position differ by at most one.
- A new release has just the pack's rounds that its language doesn't skip, in order. Each has its
  translation, and its variant's pictures and answer, or else the draft's. It's still sound wherever its
  answer is placed.
- A pack's report lists exactly the rounds that are skipped, and the other rounds' texts that have no
  recording.
- The game is given each round as it was released, unless it asks for fewer pictures. Then it gets the same
  rounds in order, with the same texts, recordings and answers. Each has just that many pictures, all from
  its released round.
- A picture's link leads to that picture's image, and only while it's released and approved. A recording's
  link leads to that round's recording.
- Saving, deleting or mending a language's variants changes nothing else: no draft, no release and no
  other language.
- Recording a word never erases a meaning, unless it asks to replace that word. It gets `drops_meanings`
  only if it lacks one of the word's meanings, and then nothing changes.
- The search of a text finds exactly the unmarked words that stand between two word boundaries, and aren't
  inside a listed word. Spaces and the ends of the text are boundaries. A word is heard with all the
  meanings that are filed for it, and no others, but a marked word only where it's listed.
- No route releases a round without the recording that's filed under its exact text and language.
- No route saves a translation that lists a word which appears nowhere in its text.
- No route saves a translation or a release and leaves a released round with an outdated list of words.
  Which list is a round's latest is only tested, since the rule and the code look it up in the same way.
- No route lets anyone change pictures, rounds, variants, words, translations, recordings, packs,
  releases or the minimum difference without the role for it. The exceptions are that a released round takes
  its translation's list of words, and that an older build's Turkish or Azerbaijani word is refiled with
  all of its meanings.
- No route changes the image of a picture that has been approved, or lets a variant outlast its round.

**Only tested.**
- *HTTP:* that each route calls its function and sends the result, with the right status, JSON, file or
  range of a file. That an upload with an unknown name in its query is refused.
- *Words:* that a recorded word is filed where the search looks for it, whatever its case, its spacing and
  how its accents were typed. The word boundaries other than spaces. That capitals don't change a Turkish
  or Azerbaijani round's verdict, and that recording an unlisted word never makes a round sound. Checks are
  also compared with trying every way to hear a text.
- *Files:* which count as recordings, that two pictures are compared by their files' SHA-256, and that an
  approval is of the image and tags that the editor saw.
- *Checks:* which languages a round's check covers, its `sound`, and the reports' other details.
- *Proposals:* that one is found when there is one, which is compared with trying every swap in small
  collections. Their order, and which pictures and languages they start from.
- *Variants:* that a saved one has what was sent and isn't stale, and that a mend takes the first proposal
  and misses no round. Checks, mends and releases with variants are also compared with a plain model.
- *Fewer pictures:* that they're the earliest sound choice, which is compared with trying every set, and
  that asking again gives the same reply, even after a restart.
- *Access:* who may read, and who may change the team. The second is also checked at each change.
- *Running:* races, crashes and the largest pack. The steps that upgrade an older build's words and
  releases are tested, but not that they run at the start.

**Left to people.** That the tags and meanings are true and complete, that a marked word is listed where
it matters, and that a recording says its text. **Nothing is listened to**, so silence counts as a
recording. A file is only recognized by its first bytes, its size and a WAV's headers. The service knows
no grammar, so it doesn't hear a word that isn't recorded as it's spelled in the text, such as "not", or
"cups" for "cup". A listed word is taken on trust if it's any part of a word that isn't recorded or is
marked, even "red" in "colored".
