# Reviews

## 2027-01-09, of 64923b9
I found two bugs. Both let an ambiguous round reach the game, and both need a translator to list a piece
of a word. I found none in asking for fewer pictures.

### Bugs
Both start with blue-cup and green-cup, approved and tagged as they're named, with a size of 50. The round
"x" has the answer blue-cup and the wrong picture green-cup, and is the only round of the pack "x". Each
text is recorded.

**1. A listed piece hides its word's meanings, if the piece also turns up in a word that isn't recorded.**
- Input: in ja, あお means blue, あおい blue or green, and コップ a cup. The text is
  `あおぞらの したで、あおい コップを さがそう` ("Under the blue sky, let's find the *aoi* cup"), and lists あお and
  コップ. あおぞら isn't recorded. Then `POST /releases/x/ja`.
- Right answer: 409, with `also_fits` for green-cup. The child is asked for the あおい cup, and the green
  one is あおい too. NOTES.md says that if the word around a listed piece is recorded and unmarked, "the
  round needs one answer by that word too", and that "a word that isn't recorded counts for nothing". The
  text `あおい コップを さがそう` does get that 409, and so does the like in English, at the start of bug 2.
- What it did: 201, and the game was given both cups.

**2. Recording a word that's said of something else makes an ambiguous round pass.**
- Input: in en, "blue" means blue, "blueish" blue or green, and "cup" a cup. The text is
  `Look at the bluebell. Now find the blueish cup`, and lists "blue" and "cup". `POST /releases/x/en`
  rightly gets 409, as green-cup also fits. Now record "bluebell" as
  `[{"kind":"flower"},{"color":"blue"}]`, and release again.
- Right answer: still 409. The green cup is still blueish, and the round "needs one answer by that word
  too". NOTES.md does let a longer word around a listed piece mend a round, but here one such word
  cancels another, and a reasonable tap is called wrong, against rule 1.
- What it did: the round's check said `"sound":true`, the release got 201, and the game was given both
  cups. Deleting "bluebell" holds that release back, and recording it again frees it.

### For the owner to decide
README.md or NOTES.md allows most of these. I saw each one happen. In the first five, a toddler can be
told that a reasonable tap is wrong.
- **Some corrections can't reach a release.** Once no draft has a released round's request, saving its
  list gets 409 `unknown_request`. If the translator changes the text along with the list, even by a "!",
  it's saved, but the release keeps the old list, and its check reports nothing. With 2,000 packs of 200
  rounds it gets 413, though 1,000 worked. Each time, the game still gets the round.
- **A recorded word is missed if it's typed another way.** With `l'ours` recorded and "ours" listed, the
  text `Trouve l'ours` is refused, but `Trouve l’ours`, with a curly apostrophe, is released. So is a text
  with a non-breaking hyphen in "blue-green", or a soft hyphen in "blueish". In Turkish, listing "İnek"
  leaves out the other meanings of a recorded "inek".
- **"teddybear" and "teddy bear" don't share their meanings,** though NOTES.md says that spellings which
  "differ only in their spaces" do. A test shows that it means wider spaces, and not missing ones.
- **The whole word isn't checked if it's marked, or if its listed piece is also spoken alone.**
  `Blue! Find the blueish cup`, listing "blue", is released with a green cup. README.md allows that, but
  NOTES.md's line on pieces makes no such exception.
- **Nothing warns of words that aren't recorded.** `Find the cup that is not red` is released with the red
  cup as its answer, and so is `Find the colored cup`, listing "red", beside a green one.
- **A bad recording stays in a release** after it's replaced or deleted, until the pack is released again.
  "ID3" and 100 spaces counts as a recording.
- **A misspelled part of an upload's query is dropped.** `?kind=cup&colour=blue&size=5` gets 201, and a
  picture with no color. A misspelled name in JSON gets 400.
- **Editors aren't told of `needs_more_pictures`.** The release and its check look fine while the game is
  refused. It took an unlikely request to cause it.
- **No proposal is made** when two languages each need their own picture to compare the answer with.

### What I tried
All of it was over HTTP, against the built server. Apart from the above, it behaved as it should.
- 2,500 random rounds, with their proposals and mends. About 3,900 replies with fewer pictures matched
  trying every set, and a separate model of a child's taps found no second answer in them. Packs were
  balanced for every N, and the same after a kill.
- The edges of the minimum difference, about 30 odd queries against the build before `pictures`, odd and
  longest texts and spellings, paging through those, and uploads that were cut short.
- Each role and a stranger on 14 routes, and a stranger who has the name in `EDITOR_NAME`. Many callers
  at once recording one word, taking one picture's id, and releasing, mending and playing one pack.
- Opening the data of two older builds.
- 20,000 pictures. Mending 200 rounds took 1 s, or 17 s if none could be mended, and the game was served
  meanwhile.
