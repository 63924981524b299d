test "each kind of recording is recognized" {
  expect sound_type("RIFF....WAVEfmt ") == "audio/wav"
  expect sound_type("OggS") == "audio/ogg"
  expect sound_type("fLaC") == "audio/flac"
  expect sound_type([0xff, 0xfb, 0x90]) == "audio/mpeg"
  expect sound_type("ID3") == "audio/mpeg"

  // Many recorders give an M4A one of the general brands.
  brand = each("M4A ", "M4B ", "mp41", "mp42", "isom", "iso5", "dash", "3gp4", "MSNV")
  expect sound_type("....ftyp{brand}") == "audio/mp4"
}

test "no picture or page is taken for a recording" {
  expect sound_type(each("", "RIFF", "RIFF....WEBP", "GIF89a", "%PDF-1.7", "<html>")) is none
  expect sound_type([0xff, 0xd8, 0xff]) is none  // a JPEG
  expect sound_type(concat([[0x89], "PNG"])) is none

  // These pictures share their container with M4A.
  brand = each("heic", "heix", "hevc", "mif1", "msf1", "avif", "avis", "crx ", "jp2 ", "")
  expect sound_type("....ftyp{brand}") is none
}
