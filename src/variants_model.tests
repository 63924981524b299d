// Follows random drafts, variants, mends and releases in a plain model of the rules. After each
// step, it compares every language's check and release with the server's.
import json
import server/scenarios { anonymous }
import ./scenes { Team, played_in, skip, with_team }

with scenarios

// Few of everything, so that steps often meet. Every picture is a cup.
type Color = blue | green | red
type Tongue = en | ja
type Name = one | two
type Asked = find | tap

// The answer, and then the next color around or the one after that.
data Cups { answer: Color, is_next: Bool }

type Step =
  | draft(Name, Asked, Cups)
  | redraft(Name)              // after deleting it
  | vary(Name, Tongue, Cups?)  // None is a skip.
  | unvary(Name, Tongue)
  | mend(Tongue)
  | release(Tongue)

// A scene is only run a few times, so each is long.
type Steps = List<Step> where 60 <= it.size <= 80

fn Color.id(self) -> Text { "{@name}-cup-50" }

fn Cups.other(self) -> Color {
  Color.all[(Int(@answer) + if @is_next { 1 } else { 2 }) % 3]
}

fn Cups.ids(self) -> List<Text> { [@answer.id(), @other().id()] }

// Both requests mean blue or green in Japanese, and blue or red in English.
fn Cups.is_sound(self, language: Tongue) -> Bool {
  wrong: Color = if language == :ja { :red } else { :green }
  @other() == wrong
}

data Draft { asked: Asked, cups: Cups }
data Saved { cups: Cups?, under: Draft }

data Model {
  drafts: Map<Name, Draft> = Map(),
  variants: Map<(Name, Tongue), Saved> = Map(),
  releases: Map<Tongue, List<Text>> = Map(),
}

type Outcome = left_out | out_of_date | plays(Cups)

fn Model.outcome(self, name: Name, language: Tongue) -> Outcome {
  draft = @drafts[name]
  saved = @variants.get((name, language)) else return :plays(draft.cups)
  if (saved.under.asked, saved.under.cups.answer) != (draft.asked, draft.cups.answer) {
    return :out_of_date
  }

  :plays(saved.cups else return :left_out)
}

// The rounds of a new release, or none if the pack isn't ready.
fn Model.next_release(self, language: Tongue) -> List<Text>? {
  var rounds = List<Text>()
  for name in Name.all {
    match @outcome(name, language) {
      :left_out => {}
      :plays(cups) if cups.is_sound(language) => rounds.push(cups.ids().join(" "))
      :plays(_) | :out_of_date => return none
    }
  }

  if rounds.is_empty() { none } else { rounds }
}

// Returns the rounds that it changed.
fn Model.mend(edit self, language: Tongue) -> List<Text> {
  var mended = List<Text>()
  for name in Name.all {
    :plays(cups) = @outcome(name, language) else continue
    swapped = Cups { ..cups, is_next: not cups.is_next }
    if not swapped.is_sound(language) { continue }
    @variants[(name, language)] = Saved { cups: swapped, under: @drafts[name] }
    mended.push(name.name)
  }

  mended
}

const first_draft = Draft { asked: :find, cups: Cups { answer: :blue, is_next: true } }

fn Model.save_draft(edit self, team: Team, name: Name, draft: Draft) {
  team.draft_round(name.name, draft.asked.name, draft.cups.ids())
  @drafts[name] = draft
}

fn Model.follow(edit self, team: Team, step: Step) {
  match step {
    :draft(name, asked, cups) => @save_draft(team, name, Draft { asked, cups })
    :redraft(name) => {
      expect team.author.delete("/rounds/{name.name}").status() == 204
      @variants.retain((key, _) => key.0 != name)
      @save_draft(team, name, first_draft)
    }
    :vary(name, language, cups) => {
      body = cups.map(it => {
        json.object().put("answer", it.ids()[0]).put("others", it.ids()[1..]).finish()
      })

      team.vary(name.name, language.name, body else skip)
      @variants[(name, language)] = Saved { cups, under: @drafts[name] }
    }
    :unvary(name, language) => {
      status = team.translator.delete("/rounds/{name.name}/variants/{language.name}").status()
      expect status == if @variants.swap_remove((name, language)) is none { 404 } else { 204 }
    }
    :mend(language) => {
      reply = team.translator.post("/packs/colors/mend/{language.name}", "")
      expect List.filled_by(reply.int_at("mended.size"), at => reply.text_at("mended.{at}.round"))
        == @mend(language)
    }
    :release(language) => {
      rounds = @next_release(language)
      status = team.editor.post("/releases/colors/{language.name}", "").status()
      expect status == if rounds is none { 409 } else { 201 }
      if rounds is some(made) { @releases[language] = made }
    }
  }
}

fn Model.compare(self, team: Team, language: Tongue) {
  report = team.author.get("/packs/colors/check/{language.name}")
  skipped = Name.all.filter(name => @outcome(name, language) == :left_out)
  expect report.json_at("skipped") == json.encode(skipped.map(name => "{name.name}"))
  expect report.json_at("ready") == "{@next_release(language) is not none}"
  match @releases.get(language) {
    some(rounds) => expect played_in(language.name) == rounds
    none => expect anonymous().get("/releases/colors/{language.name}").status() == 404
  }
}

test "each language's check, mend and release agree with a plain model" (steps: Steps) {
  set_time_limit(5m)
  with_team(team => {
    for color in Color.all { team.add_pictures([color.id()]) }
    team.define("en", "it", `{"color":"blue"},{"color":"red"}`)
    team.define("ja", "it", `{"color":"blue"},{"color":"green"}`)
    for asked in Asked.all {
      team.draft_round("one", asked.name, first_draft.cups.ids())
      for language in Tongue.all {
        team.translate(language.name, asked.name, "{asked.name} it", ["it"])
        team.record(language.name, "{asked.name} it")
      }
    }

    var model = Model {}
    for name in Name.all { model.save_draft(team, name, first_draft) }
    team.save_pack("colors", ["one", "two"])
    start: List<Step> = [:mend(:ja), :release(:en), :release(:ja)]
    for step in start + steps {
      model.follow(team, step)
      for language in Tongue.all { model.compare(team, language) }
    }
  })
}
