# Picture Rounds With One Answer

This HTTP service prepares rounds for a toddler's game. In a round, the child hears a request such as "Find
the blue cup", and taps one of a few pictures. A round that's clear in one language can be unfair in
another. In Japanese, *aoi* means blue or green, so a child who taps a green cup mustn't be told that it's
wrong.

Authors tag pictures and draft rounds, and translators record everything that their words can mean. The
service finds the rounds that are ambiguous in some language, and proposes other pictures. An editor then
releases a pack of rounds in each language, with its answers spread evenly over the positions.

## Release a round

Build the server and start it. This also makes an account for the first editor.

    stet build
    EDITOR_NAME=edna EDITOR_PASSWORD='a long password' tmp/main

It listens on `HOST` (127.0.0.1) and `PORT` (8080), and keeps its data in `DATA` (data/). **Starting a new
build may upgrade the data for good,** so copy that folder first if you might go back to the old one.

In another shell, log in, and add and approve three cups. The service only looks at the start of a file, so
a few bytes stand in for each picture, and later for the recording.

```sh
url=127.0.0.1:8080
token=$(curl -s $url/login --json '{"name":"edna","password":"a long password"}' |
  sed 's/.*"token":"\([^"]*\)".*/\1/')
api() { method=$1 route=$2; shift 2; curl -s -w '\n' -X $method -H "Authorization: Bearer $token" "$url$route" "$@"; }

for color in blue green red; do
  api POST "/pictures/$color-cup?kind=cup&color=$color&size=50" --data-binary "GIF89a $color"
  hash=$(printf "GIF89a $color" | sha256sum | cut -c1-64)
  api PUT /pictures/$color-cup/approval --json '{"kinds":["cup"],"colors":["'$color'"],"size":50,"sha256":"'$hash'"}'
done
```

Draft a round, record two Japanese words, and translate the request. Then check the round.

```sh
api PUT /rounds/blue --json '{"request":"Find the blue cup","answer":"blue-cup","others":["green-cup"]}'
api PUT /languages/ja/words/aoi --json '{"meanings":[{"color":"blue"},{"color":"green"}]}'
api PUT /languages/ja/words/koppu --json '{"meanings":[{"kind":"cup"}]}'
api PUT /languages/ja/translations --json '{"request":"Find the blue cup","text":"Aoi koppu wa?","words":["aoi","koppu"]}'
api GET /rounds/blue/check
```

The check says that the green cup fits too, and why.

```json
{"sound":false,"languages":[{"language":"ja","problems":[
  {"problem":"also_fits","picture":"green-cup","because":[
    {"word":"aoi","meaning":{"color":"green","min_size":1,"max_size":100}},
    {"word":"koppu","meaning":{"kind":"cup","min_size":1,"max_size":100}}]}]}]}
```

Ask for a better picture, and the service proposes the red cup.

```sh
api GET '/rounds/blue/replacements?language=ja'
```
```json
{"languages":["ja"],"proposals":[{"others":["red-cup"],"swaps":[{"remove":"green-cup","add":"red-cup"}]}]}
```

Use the red cup in Japanese alone, upload the recording, and release a pack of that one round.

```sh
api PUT /rounds/blue/variants/ja --json '{"answer":"blue-cup","others":["red-cup"]}'
api PUT '/languages/ja/recording?text=Aoi+koppu+wa%3F' --data-binary "$(printf 'OggS%100s' voice)"
api PUT /packs/colors --json '{"title":"Colors","rounds":["blue"]}'
api POST /releases/colors/ja
curl -s $url/releases/colors/ja
```

The last request is the game's, which needs no login. `answer` is a position, counted from 0. It's chosen at
random, so your cups may be the other way around.

```json
{"release":"…","released_at":"…","title":"Colors","rounds":[
  {"id":"blue","text":"Aoi koppu wa?","recording":"/releases/colors/ja/recordings/…","pictures":[
    {"id":"blue-cup","url":"/releases/colors/ja/pictures/blue-cup"},
    {"id":"red-cup","url":"/releases/colors/ja/pictures/red-cup"}],
   "answer":0}]}
```

## How a round is judged

A picture has kinds, colors and a size, which is the percentage of its card that it fills. A word has one or
more meanings. Each may give a `kind`, a `color`, a `min_size`, a `max_size` and a `compare` (`bigger` or
`smaller`), and all of its parts apply. So "little" might be `[{"max_size":40},{"compare":"smaller"}]`.
Record words that are pronounced alike, such as pear and pair, with both meanings.

A picture fits a request if it has a meaning of every word. A round is **sound** in a language if only its
answer fits, its pictures are approved, and no wrong picture has the answer's file. Where size decides, the
pictures have to differ by the editor's minimum difference.

A translation lists the words of its text that pick out the picture. A child may heed other words too, so
the round also needs one answer with any of the text's other recorded words, and with "blueish" heard in
place of a listed "blue". If an everyday word such as "can" gets in the way, record it with
`only_when_listed`, and it's ignored wherever it isn't listed.

| A check reports | When |
|-|-|
| `also_fits` | A wrong picture fits too. |
| `answer_does_not_fit` | The words don't pick out the author's answer. |
| `too_close` | Only size tells a wrong picture from the answer, and by less than the minimum. |
| `no_clear_comparison` | The answer has nothing to be compared with, or doesn't win by the minimum. |
| `same_image` | A wrong picture has the answer's file. |
| `unknown_picture`, `not_approved` | A picture isn't in the approved collection. |
| `not_translated`, `unknown_word` | The language lacks the request, or one of its words. |
| `unlisted_word` | The problems after this one arise when a word that isn't listed is heard. |
| `too_many_words` | The text has more than 8 recorded words. |
| `stale_variant` | The draft's request or answer has changed since the variant was saved. |
| `unknown_round`, `different_picture_count` | A pack's round is gone, or has more or fewer pictures than its first. |

A **variant** gives a round other pictures in one language, or skips it there. A **mend** goes through a
pack's unsound rounds in one language, and saves each one's first proposal as its variant.

A release is judged again whenever the game asks for it, by the latest tags, meanings and lists of words. If
a change has spoiled one of its rounds, the game gets 409 `held_back` until that's undone, or the pack is
mended and released again.

For younger children, the game may ask for `?pictures=N`, from 2 to 6. Each round then keeps its answer and
the earliest wrong pictures that leave it sound. If some round can't be cut down that far, the game gets 409
`needs_more_pictures`.

## Routes

Anyone may call `GET /healthz`, which answers `ok`, and the game's route. Anyone may also `POST /join` and
`POST /login` with a `name` and a `password`, and then `POST /logout`, but an account can do nothing until
an editor adds it to the team. The whole team may read everything. An editor may write everything, and a
translator only in their own languages. Lists take `limit` and `from`, which is the last page's `next`.

| Route | Who writes | What it takes or does |
|-|-|-|
| `GET /team`; `PUT`, `DELETE /team/:name` | editor | It takes a `role` (`editor`, `author` or `translator`), and a translator's `languages`. |
| `GET`, `PUT /settings` | editor | `min_difference` is from 1 to 99, and starts at 20. |
| `GET /pictures`, `/pictures/:id/image`; `GET`, `POST`, `DELETE /pictures/:id` | author | It takes a PNG, JPEG, GIF or WebP, with `?kind=…&color=…&size=…`. |
| `PUT /pictures/:id/tags` | author | It takes `kinds`, `colors` and `size`. |
| `PUT`, `DELETE /pictures/:id/approval` | editor | It takes the tags and the `sha256` that the editor saw. DELETE retires the picture. |
| `GET /rounds`; `GET`, `PUT`, `DELETE /rounds/:id` | author | It takes `request`, `answer` and `others`. |
| `PUT`, `DELETE /rounds/:id/variants/:language` | author, translator | It takes `answer` and `others`, or `{"skip":true}`. |
| `GET /rounds/:id/check`, `/rounds/:id/replacements` | | These give a round's problems and proposals. Add `?language=…` for just one. |
| `GET /languages/:language/words`; `PUT`, `DELETE …/words/:spelling` | translator | It takes `meanings`, and may take `only_when_listed`. Dropping a meaning needs `"replace":true`. |
| `GET`, `PUT`, `DELETE /languages/:language/translations` | translator | It takes `request`, `text` and `words`. DELETE takes `?request=…`. |
| `GET`, `PUT`, `DELETE /languages/:language/recording?text=…` | translator | It takes a WAV, MP3, Ogg, FLAC or M4A. |
| `GET /packs`; `GET`, `PUT`, `DELETE /packs/:id` | editor | It takes `title` and `rounds`. |
| `GET /packs/:id/check/:language` | | It lists the pack's problems, skipped rounds and missing recordings. |
| `POST /packs/:id/mend/:language` | author, translator | It mends the pack, and gives its swaps and a new check. |
| `POST`, `DELETE /releases/:pack/:language` | editor | It releases the pack, or gets 409 with its check. DELETE withdraws it. |
| `GET /releases`, `/releases/:pack/:language/check` | | These say which releases are held back, and why. |
| `GET /releases/:pack/:language` | | This is the game's route. It gives the rounds, with links to their files. |

NOTES.md has the finer rules, and the largest sizes.

## Limits

- A corrected list of words only reaches a release if some draft still has its request, and the text is
  exactly the same.
- A recording that's replaced stays in a release until the next one.
- An upload of a recording that's retried replaces any newer take.
- A file that's lost from the disk gets 503, and no check reports it.
- No check warns that the game will get `needs_more_pictures`.
- People have to see that the tags and meanings are true and complete, and that an `only_when_listed` word
  is listed where it matters. Nothing is listened to, so silence counts as a recording.
- The service knows no grammar. It doesn't hear a word that isn't recorded as it's spelled in the text, such
  as "not", or "cups" for "cup". It takes a listed word on trust, even "red" in "colored".
- A phrase that only overlaps a listed one doesn't take its place. If "the sea green cup" lists "green cup",
  a blue cup passes as a wrong picture, even though "sea green" can mean blue.

## What's proved, and what's only tested

`stet prove` checks the proofs, and `stet test --scripts` runs the tests and the example above.
src/fairness.stet and src/soundness.stet define a sound round. The proofs trust the store, and are about
calls that return. Except where they say "no route", they cover the function that a route calls, and not
the HTTP around it.

**These are checked on every call, by a check that's proved.**
- An editor can release a pack exactly when the language has rounds that it doesn't skip, and those are
  sound, recorded, not stale, and have the same number of pictures. A refusal changes nothing.
- The game is given a pack exactly when it's released and every round is sound. If it asks for fewer
  pictures, it's given them exactly when each round can be sound with that many, and what it's given is sound.
- A proposal has as many wrong pictures as the round had. They're approved, all different and not the
  answer's file, and they leave one answer in each language that the reply names.
- A mend changes only the rounds that it lists. Each was unsound, and is then sound with the same answer.

**These are proved.**
- In a sound round, a reasonable tap is the answer. A tap is reasonable if the picture has a meaning of each
  listed word, and doesn't lose a comparison by the minimum difference.
- In a sound round, a wrong picture with the answer's kinds and colors differs from it in size by the
  minimum. If a word can only mean bigger, or only smaller, the answer beats every other picture that the
  words describe by the minimum.
- The search of a text finds exactly the recorded words that stand between two word boundaries, apart from
  those that are `only_when_listed` or inside a listed word. A word is heard with all the meanings that are
  filed for it.
- No wrong picture fits a sound round if the child also heeds any of the words that were found, or takes a
  listed word for a longer one that's listed or was found.
- In every release, and with any number of pictures, the counts of answers in each position differ by at
  most one.
- A new release has just the rounds that its language doesn't skip, in order, each with that language's
  text and pictures. A pack's check lists exactly the skipped rounds and the missing recordings.
- The game gets the released rounds, texts and answers, and only released pictures. Each link leads to its
  own file, and a picture's works only while it's approved.
- Changing a language's variants changes no draft, no release and no other language.
- Recording a word never erases a meaning, unless it asks to replace that word.
- No route releases a round without the recording of its exact text, or saves a translation that lists a
  word which isn't in its text.
- No route saves a translation or a release and leaves a released round with an outdated list of words.
- No route changes the image of a picture that has been approved, or lets a variant outlast its round.
- No route changes pictures, rounds, variants, words, translations, recordings, packs, releases or the
  minimum difference without the role for it. The exceptions are a release that takes a corrected list, and
  the upgrade of an older build's Turkish and Azerbaijani words.

**These are only tested.**
- Each route calls its function, and sends the right status, JSON, file or range of a file.
- Only the team may read the team's routes, and only an editor may change the team. The second is also
  checked at each change.
- A recorded word is found whatever its capitals, spacing and accents, and at boundaries other than spaces.
  One that's inside a listed word and around another is heard too. A round that has one answer however it's
  heard is sound, and recording an unlisted word never makes a round sound.
- The search for proposals is compared with trying every swap in small collections, and their order is
  tested. A mend takes the first, and misses no round. A saved variant has what was sent.
- Fewer pictures are the earliest sound choice, and are the same each time. Every start of a pack is
  balanced too.
- The right files count as recordings, pictures are compared by their SHA-256, and an approval is of what
  the editor saw.
- A check covers the right languages and gives the right details, and the right list counts as a round's
  latest.
- The service survives races, crashes and the largest pack. The upgrades in src/upgrades.stet work, but no
  test shows that they run at the start.
