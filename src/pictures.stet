// The pictures that can be tiles.

const png_start: [u8; 8] = [0x89, 'P', 'N', 'G', '\r', '\n', 0x1a, '\n']
const jpeg_start: [u8; 3] = [0xff, 0xd8, 0xff]

// Returns none unless the bytes begin as those of a PNG, a JPEG, a GIF or a WebP do.
pub fn content_type_of(data: [u8]) -> Str? {
  if data.starts_with(png_start) { return "image/png" }
  if data.starts_with(jpeg_start) { return "image/jpeg" }
  if data.starts_with("GIF87a") or data.starts_with("GIF89a") { return "image/gif" }
  if data.starts_with("RIFF") and data.slice(8, 12) == "WEBP".bytes { return "image/webp" }
  none
}
