const starts: List<(Text, List<u8>)> = [
  ("image/png", [0x89, 0x50, 0x4e, 0x47, 0x0d, 0x0a, 0x1a, 0x0a]),
  ("image/jpeg", [0xff, 0xd8, 0xff]),
  ("image/gif", copy "GIF87a".bytes),
  ("image/gif", copy "GIF89a".bytes),
  ("image/webp", copy "RIFF....WEBP".bytes),
]

test "a format is known by how it begins, whatever follows" (rest: List<u8>) {
  for (content_type, start) in starts { expect content_type_of(start + rest) == content_type[..] }
}

test "a picture has to begin with all of its format's bytes, and only a WebP's length may differ" {
  for (content_type, start) in starts {
    expect content_type_of(concat([" ", start])) is none
    for at in 0..start.size {
      expect content_type_of(start[..at]) is none

      var changed = copy start
      changed[at] ^= 0x20
      is_length = content_type == "image/webp" and 4 <= at < 8
      expect content_type_of(changed) == if is_length { some("image/webp") } else { none }
    }
  }
}
