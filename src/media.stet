// Uploaded images and recordings.
import server/attachments

pub data Media { file: attachments.File, media_type: Text }

pub const max_bytes = 5 << 20

// All uploads count against the one quota.
pub const owner = "team"

pub const quota = attachments.Options {
  max_bytes_per_owner: 50 << 30,
  max_files_per_owner: 500_000,
}

// How the brand of an M4A may start. HEIC and AVIF pictures have the same container, and other
// brands.
const mp4_brands: List<Text> = ["M4A", "M4B", "mp4", "iso", "dash", "3gp", "MSNV"]

// For every kind but WAV, whose samples are looked for instead.
const min_sound_bytes = 100

// Recognizes a recording by its first bytes, so that an empty file or a saved error page doesn't
// count as one.
pub fn sound_type(bytes: [u8]) -> Text? {
  if bytes.starts_with("RIFF") and has_at(bytes, 8, "WAVE") {
    return if has_a_sample(bytes) { "audio/wav" } else { none }
  }

  if bytes.size < min_sound_bytes { return none }
  if bytes.starts_with("OggS") { return "audio/ogg" }
  if bytes.starts_with("fLaC") { return "audio/flac" }
  if mp4_brands.any(brand => has_at(bytes, 4, "ftyp{brand}")) { return "audio/mp4" }

  // Without a tag, an MP3 starts with the header of a frame of layer III.
  is_frame = bytes.be16(0) is some(header) and (header & 0xffe6) == 0xffe2
  if bytes.starts_with("ID3") or is_frame { "audio/mpeg" } else { none }
}

// After its first 12 bytes, a WAV is a row of chunks. Each has a name, a size and its contents,
// which are padded to an even size.
fn has_a_sample(wav: [u8]) -> Bool {
  var at: Size = 12, sample_bits = 1
  while wav.le32(at + 4) is some(size) {
    // The size may be more than there is, if the file was cut short or written as a stream.
    contents = wav[at + 8..].first_items(size)
    if has_at(wav, at, "data") { return 8 * contents.size >= sample_bits }

    // A compressed format may give its samples' size as 0.
    if has_at(wav, at, "fmt ") and contents.le16(14) is some(bits) and bits > 0 {
      sample_bits = bits
    }

    at += 8 + contents.size + contents.size % 2
  }

  false
}

fn has_at(bytes: [u8], at: Size, mark: Str) -> Bool {
  at <= bytes.size and bytes[at..].starts_with(mark)
}
