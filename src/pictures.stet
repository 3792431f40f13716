// The pictures that can be tiles.
import json { Json }

const png_start: [u8; 8] = [0x89, 'P', 'N', 'G', '\r', '\n', 0x1a, '\n']
const png_end: [u8; 8] = ['I', 'E', 'N', 'D', 0xae, 0x42, 0x60, 0x82]
const jpeg_start: [u8; 3] = [0xff, 0xd8, 0xff]

// Every tile that's served or kept is one of these.
pub type Image { pub readonly content_type: Text, pub readonly data: List<u8> }
  claim content_type_of(@data) == @content_type[..]

pub Image is Json

pub fn Image.of(data: [u8]) -> Image? {
  claim (result is none) == (content_type_of(data) is none)
  claim if result is some(image) { image.data == data }

  Image { content_type: try content_type_of(data), data }
}

pub fn Image.is_whole_png(self) -> Bool {
  @content_type == "image/png" and @data.ends_with(png_end)
}

// Returns none unless the bytes begin as those of a PNG, a JPEG, a GIF or a WebP do.
fn content_type_of(data: [u8]) -> Str? {
  if data.starts_with(png_start) { return "image/png" }
  if data.starts_with(jpeg_start) { return "image/jpeg" }
  if data.starts_with("GIF87a") or data.starts_with("GIF89a") { return "image/gif" }
  if data.starts_with("RIFF") and data.slice(8, 12) == "WEBP".bytes { return "image/webp" }
  none
}
