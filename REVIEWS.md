# Reviews

## 2027-01-09, of 64923b9
I found two bugs. Both let an ambiguous round reach the game, and both need a translator to list a piece
of a word. I found none in asking for fewer pictures.

### Bugs
Both start with blue-cup and green-cup, approved and tagged as they're named, with a size of 50. The round
"x" has the answer blue-cup and the wrong picture green-cup, and is the only round of the pack "x". Each
text is recorded.

**1. A listed piece hides its word's meanings, if the piece also turns up in a word that isn't recorded.**
- Input: in ja, あお means blue, あおい blue or green, and コップ a cup. The text is
  `あおぞらの したで、あおい コップを さがそう` ("Under the blue sky, let's find the *aoi* cup"), and lists あお and
  コップ. あおぞら isn't recorded. Then `POST /releases/x/ja`.
- Right answer: 409, with `also_fits` for green-cup. The child is asked for the あおい cup, and the green
  one is あおい too. NOTES.md says that if the word around a listed piece is recorded and unmarked, "the
  round needs one answer by that word too", and that "a word that isn't recorded counts for nothing". The
  text `あおい コップを さがそう` does get that 409, and so does the like in English, at the start of bug 2.
- What it did: 201, and the game was given both cups.

**2. Recording a word that's said of something else makes an ambiguous round pass.**
- Input: in en, "blue" means blue, "blueish" blue or green, and "cup" a cup. The text is
  `Look at the bluebell. Now find the blueish cup`, and lists "blue" and "cup". `POST /releases/x/en`
  rightly gets 409, as green-cup also fits. Now record "bluebell" as
  `[{"kind":"flower"},{"color":"blue"}]`, and release again.
- Right answer: still 409. The green cup is still blueish, and the round "needs one answer by that word
  too". NOTES.md does let a longer word around a listed piece mend a round, but here one such word
  cancels another, and a reasonable tap is called wrong, against rule 1.
- What it did: the round's check said `"sound":true`, the release got 201, and the game was given both
  cups. Deleting "bluebell" holds that release back, and recording it again frees it.

### For the owner to decide
README.md or NOTES.md allows most of these. I saw each one happen. In the first five, a toddler can be
told that a reasonable tap is wrong.
- **Some corrections can't reach a release.** Once no draft has a released round's request, saving its
  list gets 409 `unknown_request`. If the translator changes the text along with the list, even by a "!",
  it's saved, but the release keeps the old list, and its check reports nothing. With 2,000 packs of 200
  rounds it gets 413, though 1,000 worked. Each time, the game still gets the round.
- **A recorded word is missed if it's typed another way.** With `l'ours` recorded and "ours" listed, the
  text `Trouve l'ours` is refused, but `Trouve l’ours`, with a curly apostrophe, is released. So is a text
  with a non-breaking hyphen in "blue-green", or a soft hyphen in "blueish". In Turkish, listing "İnek"
  leaves out the other meanings of a recorded "inek".
- **"teddybear" and "teddy bear" don't share their meanings,** though NOTES.md says that spellings which
  "differ only in their spaces" do. A test shows that it means wider spaces, and not missing ones.
- **The whole word isn't checked if it's marked, or if its listed piece is also spoken alone.**
  `Blue! Find the blueish cup`, listing "blue", is released with a green cup. README.md allows that, but
  NOTES.md's line on pieces makes no such exception.
- **Nothing warns of words that aren't recorded.** `Find the cup that is not red` is released with the red
  cup as its answer, and so is `Find the colored cup`, listing "red", beside a green one.
- **A bad recording stays in a release** after it's replaced or deleted, until the pack is released again.
  "ID3" and 100 spaces counts as a recording.
- **A misspelled part of an upload's query is dropped.** `?kind=cup&colour=blue&size=5` gets 201, and a
  picture with no color. A misspelled name in JSON gets 400.
- **Editors aren't told of `needs_more_pictures`.** The release and its check look fine while the game is
  refused. It took an unlikely request to cause it.
- **No proposal is made** when two languages each need their own picture to compare the answer with.

### What I tried
All of it was over HTTP, against the built server. Apart from the above, it behaved as it should.
- 2,500 random rounds, with their proposals and mends. About 3,900 replies with fewer pictures matched
  trying every set, and a separate model of a child's taps found no second answer in them. Packs were
  balanced for every N, and the same after a kill.
- The edges of the minimum difference, about 30 odd queries against the build before `pictures`, odd and
  longest texts and spellings, paging through those, and uploads that were cut short.
- Each role and a stranger on 14 routes, and a stranger who has the name in `EDITOR_NAME`. Many callers
  at once recording one word, taking one picture's id, and releasing, mending and playing one pack.
- Opening the data of two older builds.
- 20,000 pictures. Mending 200 rounds took 1 s, or 17 s if none could be mended, and the game was served
  meanwhile.

## 2027-01-09, of 8191b1c
I looked where the review above didn't, and found two more bugs. The code is the same, so its two are
still open.

### Bugs
Pictures are approved and tagged as they're named, with a size of 50 unless the name gives one. Each round
is the only one in its pack, and each text is recorded.

**1. In Turkish and Azerbaijani, a capital İ or I in a phrase changes the verdict, in both directions.**
- Input: in tr, "beyazı" means white, "inci beyazı" (pearl white) white or cream, and "bardağı" a cup. All
  are recorded and listed in small letters, as NOTES.md asks. The text is `İnci beyazı bardağı bul`.
  - (a) The answer is white-cup, and the wrong picture cream-cup. It lists "beyazı" and "bardağı".
  - (b) The answer is cream-cup, and the wrong picture red-cup. It lists "inci beyazı" and "bardağı".
- Right answer: releasing (a) gets 409, with `also_fits` for cream-cup, since the round "needs one answer
  by that word too". Releasing (b) gets 201, since "a piece of a listed word doesn't count". Both do, if
  the text is `inci beyazı bardağı bul` or `Haydi, inci beyazı bardağı bul`.
- What it did: (a) got 201, and the game was given both cups, so a reasonable tap is called wrong. (b) got
  409, with `unlisted_word` for "beyazı" and `answer_does_not_fit`. If (b) is released before "beyazı" is
  recorded, recording it holds the release back. In az, as in tr, `AÇIK MOR TOP` is released where
  `Açık mor top` is refused, with "açık mor" recorded and "mor" listed.

**2. Nothing is proposed for a round that any two unrelated pictures would mend.**
- Input: the collection is duck-10, duck-30, duck-35, duck-40, duck-80, duck-90, ball and cup. In en,
  "little" is README.md's `[{"max_size":40},{"compare":"smaller"}]`, "bigger" is `[{"compare":"bigger"}]`,
  and "duck" a duck. The text is `Which little duck is bigger?`, and lists all three. The answer is duck-35,
  and `others` are duck-10, duck-30 and duck-40, which is rightly refused as ambiguous. Then
  `GET /rounds/x/replacements` and `POST /packs/x/mend/en`.
- Right answer: a proposal of duck-10, ball and cup, which gets 201 when it's saved by hand and released.
  It's even proposed once duck-80 and duck-90 are retired, though they aren't in the round. NOTES.md only
  lets the search miss a mend that needs "two particular pictures", and swaps.tests says that it mustn't
  miss one where a single picture, here duck-10, gives the answer something to be compared with.
- What it did: `{"languages":["en"],"proposals":[]}`, and the mend saved nothing. It's the same if `others`
  are duck-10, duck-80 and duck-90.

### For the owner to decide
I saw each of these happen.
- **Phrases that overlap can let an ambiguous round through.** "sea green" means blue or green, and the text
  is `Find the sea green cup`, with a green cup and a blue one. Listing "green" and "cup" is refused until
  "green cup" is recorded too, which is bug 2 of the review above, with no second sentence. But listing
  "green cup" also passes, and no rule covers that.
- **A recording says `accept-ranges: bytes`, but `Range: bytes=0-1` gets 200 and the whole file,** unless
  `If-Range` is sent too. Apple's players are known to need plain ranges, so try the game on an iPad before
  it ships. I had none to try.
- **A retried upload of a recording replaces a newer take,** even with its first `Idempotency-Key`. A retried
  word or release with its key gets the first reply, and changes nothing.
- **A recording that's lost or damaged on disk still counts.** Its link gets 503 and it's logged, but the
  checks report nothing, the game is given the pack, and a new release gets 201.
- **Any shared kind counts as the same kind.** To replace a brown dog that's also tagged "animal", a brown
  cat that's an "animal" is proposed before a brown dog that's 5 points larger. A mend takes the first.
- **A mend can take over a minute to find nothing:** 84 s for 200 rounds that can't be mended, with 20,000
  pictures and a word of 100 meanings.

### What I tried
All of it was over HTTP, against the built server. Apart from the above, it behaved as it should.
- About 8,000 texts in nine languages, retyped with capitals, separate accents, odd spaces or quotes. Only
  Turkish changed its verdict. Invisible characters as words, and requests that differ by a control byte.
- Twelve kills during uploads and releases, which lost none of 5,772 accepted pictures. A released
  recording outlasts its take, translation and round, and a picture outlasts its deleted twin. Refused
  uploads leave no file. The store's files cut short, and a second server on the same data.
- Losing a role in the middle of an upload, and two editors removing each other at once.
- 199,000 words, with 200 Japanese texts of nearly 300 characters: the game's request took 0.4 s, and
  paging missed no word. Proposals in 60 languages from 20,000 pictures took 8 s at worst.
