// Uploaded images and recordings.
import server/attachments

pub data Media { file: attachments.File, media_type: Text }

pub const max_bytes = 5 << 20

// All uploads count against the one quota.
pub const owner = "team"

pub const quota = attachments.Options {
  max_bytes_per_owner: 50 << 30,
  max_files_per_owner: 500_000,
}

// How the brand of an M4A may start. HEIC and AVIF pictures have the same container, and other
// brands.
const mp4_brands: List<Text> = ["M4A", "M4B", "mp4", "iso", "dash", "3gp", "MSNV"]

// Recognizes a recording by its first bytes, so that an empty file or a saved error page doesn't
// count as one.
pub fn sound_type(bytes: [u8]) -> Text? {
  if bytes.starts_with("RIFF") and has_at(bytes, 8, "WAVE") { return "audio/wav" }
  if bytes.starts_with("OggS") { return "audio/ogg" }
  if bytes.starts_with("fLaC") { return "audio/flac" }
  if mp4_brands.any(brand => has_at(bytes, 4, "ftyp{brand}")) { return "audio/mp4" }

  // Without a tag, an MP3 starts with the header of a frame of layer III.
  is_frame = bytes.be16(0) is some(header) and (header & 0xffe6) == 0xffe2
  if bytes.starts_with("ID3") or is_frame { "audio/mpeg" } else { none }
}

fn has_at(bytes: [u8], at: Size, mark: Str) -> Bool {
  at <= bytes.size and bytes[at..].starts_with(mark)
}
