import ./scenes { chunk, format_chunk, wav }

fn padded(start: [u8], size: Size = 100) -> List<u8> {
  concat([start, List.filled(size - start.size, u8(0))])
}

test "each kind of recording but WAV is recognized, if it has 100 bytes or more" {
  (size, brand) = (each(12, 99, 100, 101), each(brands))
  starts: List<(List<u8>, Text)> = [
    (concat(["OggS"]), "audio/ogg"),
    (concat(["fLaC"]), "audio/flac"),
    ([0xff, 0xfb, 0x90], "audio/mpeg"),
    (concat(["ID3"]), "audio/mpeg"),
    (concat(["....ftyp{brand}"]), "audio/mp4"),
  ]
  for (start, media_type) in starts {
    expect sound_type(padded(start, size)) == if size < 100 { none } else { some(media_type) }
  }
}

// Many recorders give an M4A one of the general brands.
const brands: List<Text> = ["M4A ", "M4B ", "mp41", "mp42", "isom", "iso5", "dash", "3gp4", "MSNV"]

type SampleSize = u16 where 1 <= it <= 4
type ByteCount = Int where 0 <= it <= 9
type Notes = List<ByteCount> where it.size <= 2

// Each note looks like the start of some samples.
fn note_chunks(sizes: Notes) -> List<List<u8>> {
  sizes.map(size => chunk("LIST", "data".pad_end(4 + 25 * size)))
}

test "a WAV counts just when it has a whole sample, whatever else it holds and wherever it's cut" (
  sample_size: SampleSize,
  sound_size: ByteCount,
  before: Notes,
  after: Notes,
) {
  head = [format_chunk(sample_size)] + note_chunks(before)
  file = wav(head + [chunk("data", List.filled(sound_size, u8(0)))] + note_chunks(after))
  sound_starts = wav(head).size + 8
  for size in 0..=file.size {
    has_sample = min(sound_size, size - sound_starts) >= sample_size
    expect sound_type(file[..size]) == if has_sample { some("audio/wav") } else { none }
  }
}

test "a WAV that was written as a stream, with its sizes unknown, counts if it has a sample" {
  header = concat(["RIFF", [0xff; 4], "WAVE", format_chunk(1), "data", [0xff; 4]])
  expect sound_type(header) is none
  expect sound_type(concat([header, [0]])) == "audio/wav"
}

test "no picture or page is taken for a recording" {
  start = each("", "RIFF", "RIFF....WEBP", "GIF89a", "%PDF-1.7", "<html>")
  expect sound_type(start) is none and sound_type(padded(start)) is none
  expect sound_type(padded([0xff, 0xd8, 0xff])) is none  // a JPEG
  expect sound_type(padded(concat([[0x89], "PNG"]))) is none

  // These pictures share their container with M4A.
  brand = each("heic", "heix", "hevc", "mif1", "msf1", "avif", "avis", "crx ", "jp2 ", "")
  expect sound_type(padded("....ftyp{brand}")) is none
}

test "a compressed WAV, whose samples have no size of their own, needs a byte of sound" {
  expect sound_type(wav([format_chunk(0), chunk("data", "")])) is none
  expect sound_type(wav([format_chunk(0), chunk("data", [0])])) == "audio/wav"
}
