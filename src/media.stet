// Uploaded images and recordings.
import server/attachments

pub data Media { file: attachments.File, media_type: Text }

pub const max_bytes = 5 << 20

// All uploads count against the one quota.
pub const owner = "team"

pub const quota = attachments.Options {
  max_bytes_per_owner: 50 << 30,
  max_files_per_owner: 500_000,
}
