// The people who make the game, and what each may do.
import json { Json }
import ./names { Language }

pub type Role = editor | author | translator

pub data Teammate is Json { role: Role, languages: List<Language> = [] }
  where (role == :translator) == (languages.size > 0),
    "a translator has languages, and others don't"

pub type Job =
  | decide  // choose the team, approve pictures, set the minimum difference and release
  | draft  // add pictures and rounds
  | translate(Language)  // record that language's words, translations and voice
  | vary(Language)  // change that language's variants of rounds

pub fn Teammate.may(self, job: Job) -> Bool {
  match job {
    :decide => @role == :editor
    :draft => @role is :editor | :author
    :translate(language) => @role == :editor or @languages.has(language)
    :vary(language) => @role is :editor | :author or @languages.has(language)
  }
}
