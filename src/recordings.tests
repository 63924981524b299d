import server/scenarios
import ./scenes { Team, chunk, format_chunk, voice, wav, with_team }

with scenarios

const path = "/languages/en/recording?text=Find+the+blue+cup"

fn is_recorded(team: Team) -> Bool {
  team.author.get("/languages/en/translations").json_at("items.0.recorded") == "true"
}

test "a recording is played back until it's deleted" {
  with_team(team => {
    team.draft_blue_cup()
    expect not is_recorded(team)
    team.record("en", "Find the blue cup")
    played = team.author.get(path)
    expect played.body == voice("Find the blue cup")
      and played.header("content-type") == "audio/ogg"
    expect is_recorded(team)

    expect team.translator.delete(path).status() == 204
    expect team.author.get(path).status() == 404 and not is_recorded(team)
  })
}

test "a recording counts only for the text that it speaks" {
  with_team(team => {
    team.draft_blue_cup()
    team.record("en", "Find the blue cup")
    team.translate("en", "Find the blue cup", "Where's the blue cup?", ["blue", "cup"])
    expect not is_recorded(team)
    expect team.translator.call_with_bytes("PUT", path, voice("")).text_at("error")
      == "unknown_text"
  })
}

test "a recording is filed under its text's exact spaces" {
  with_team(team => {
    team.draft_blue_cup()
    team.record("en", "Find the blue cup")
    team.translate("en", "Find the blue cup", "Find the blue\u{a0}cup", ["blue", "cup"])
    expect not is_recorded(team)
  })
}

test "a recording has to be a sound" {
  with_team(team => {
    team.draft_blue_cup()
    for body in ["", "<html>Not found</html>".pad_end(100)] {
      expect team.translator.call_with_bytes("PUT", path, body).status() == 415
    }
  })
}

test "a phone's photo doesn't count as a recording" {
  with_team(team => {
    team.draft_blue_cup()
    photo = concat([[0, 0, 0, 24], "ftypheic", [0, 0, 0, 0], "mif1heic".pad_end(100)])
    expect team.translator.call_with_bytes("PUT", path, photo).status() == 415
    expect not is_recorded(team)
  })
}

test "an empty recording is refused, and leaves the last one in place" {
  with_team(team => {
    team.draft_blue_cup()
    team.record("en", "Find the blue cup")
    silent = wav([format_chunk(2), chunk("data", "")])
    notes = chunk("LIST", "INFO".pad_end(200))
    expect silent.size == 44
    for body in [silent, wav([format_chunk(2), chunk("data", ""), notes]), concat(["ID3"])] {
      refused = team.translator.call_with_bytes("PUT", path, body)
      expect refused.status() == 415 and refused.text_at("error") == "bad_type"
    }

    expect team.author.get(path).body == voice("Find the blue cup")
    one_sample = wav([format_chunk(2), chunk("data", [0, 0])])
    expect team.translator.call_with_bytes("PUT", path, one_sample).status() == 204
  })
}
