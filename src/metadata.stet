// Takes the hidden notes out of a photo. A phone's usually say where it was taken, which may be the
// member's home. The picture itself is copied as it is.

// Returns none unless the file is a whole JPEG or PNG.
pub fn strip(file: [u8]) -> List<u8>? {
  if file.strip_prefix(jpeg_start) is some(segments) { return strip_jpeg(segments) }
  strip_png(try file.strip_prefix(png_start))
}

// ## JPEG

const jpeg_start: [u8] = [0xff, 0xd8]
const jpeg_end: [u8] = [0xff, 0xd9]
const start_of_scan = 0xda
const exif_marker = 0xe1
const orientation_tag = 0x0112

// Whatever follows the picture's end is dropped too, such as a phone's short video.
fn strip_jpeg(segments: [u8]) -> List<u8>? {
  var kept: List<u8> = copy jpeg_start, rest = segments
  while not rest.starts_with(jpeg_end) {
    [0xff, marker, ..] = rest else return none
    if marker == 0xff {
      rest = rest[1..]  // A marker may have padding before it.
      continue
    }

    size = 2 + Int(try rest.be16(2))
    if size < 4 or size > rest.size { return none }
    body = rest[4..size]
    if needed_part(marker, body) is some(part) {
      kept.extend([0xff, marker])
      kept.put_be16(u16.of(2 + part.size) else panic("it's at most a body, or 14 bytes"))
      kept.extend(part)
    }

    if marker == exif_marker and orientation_in(body) is some(orientation) {
      kept.extend(exif_with_only(orientation))
    }

    rest = rest[size..]
    if marker == start_of_scan {
      scan_end = try next_marker(rest)
      kept.extend(rest[..scan_end])
      rest = rest[scan_end..]
    }
  }

  kept.extend(jpeg_end)
  kept
}

// A JFIF or Adobe segment begins with this many bytes of settings.
const settings_size = 12

// Of the segments that are for applications and comments, three affect the colors.
fn needed_part(marker: u8, body: [u8]) -> List<u8>? {
  settings = if body.size >= settings_size { body[..settings_size] } else { [] }
  match marker {
    0xe0 if settings.starts_with("JFIF") => concat([settings, [0, 0]])  // Its preview is 0 by 0.
    0xe2 if body.starts_with("ICC_PROFILE") => copy body
    0xee if settings.starts_with("Adobe") => copy settings
    0xe0..=0xef | 0xfe => none
    else => copy body
  }
}

// In a scan, 0xff begins a marker unless it's escaped, padding, or a restart.
fn next_marker(scan: [u8]) -> Size? {
  claim if result is some(at) { at < scan.size }

  for at in 1..scan.size {
    if scan[at - 1] == 0xff and scan[at] is not (0x00 | 0xd0..=0xd7 | 0xff) { return at - 1 }
  }

  none
}

// A phone saves an upright photo on its side, with a note of which way to turn it.
fn orientation_in(exif: [u8]) -> u16? {
  tiff = try exif.strip_prefix("Exif\0\0")
  is_big_endian = tiff.starts_with("MM")
  directory = Int(try if is_big_endian { tiff.be32(4) } else { tiff.le32(4) })
  for i in 0..Int(try read16(tiff, directory, is_big_endian)) {
    entry = directory + 2 + 12 * i
    if (try read16(tiff, entry, is_big_endian)) == orientation_tag {
      return read16(tiff, entry + 8, is_big_endian)
    }
  }

  none
}

fn read16(bytes: [u8], at: Int, is_big_endian: Bool) -> u16? {
  if is_big_endian { bytes.be16(at) } else { bytes.le16(at) }
}

fn exif_with_only(orientation: u16) -> List<u8> {
  var segment: List<u8> = [0xff, exif_marker, 0, 34]  // The last two are its length.
  segment.extend("Exif\0\0MM\0*")
  segment.put_be32(8)  // where the directory begins
  segment.put_be16(1)  // how many entries it has
  segment.put_be16(orientation_tag)
  segment.put_be16(3)  // The entry holds 16-bit numbers,
  segment.put_be32(1)  // and just one of them.
  segment.put_be16(orientation)
  segment.put_be16(0)  // padding
  segment.put_be32(0)  // No directory follows.
  segment
}

// ## PNG

const png_start: [u8] = [0x89, 'P', 'N', 'G', 0x0d, 0x0a, 0x1a, 0x0a]

const needed_chunks: [Str] = [
  "IHDR", "PLTE", "tRNS", "gAMA", "cHRM", "sRGB", "iCCP", "IDAT", "IEND",
]

// Each chunk has a length, a name, its data and a checksum.
fn strip_png(chunks: [u8]) -> List<u8>? {
  var kept: List<u8> = copy png_start, rest = chunks
  loop {
    size = 12 + Int(try rest.be32(0))
    if size > rest.size { return none }
    name = try rest[4..8].utf8()
    if needed_chunks.has(name) { kept.extend(rest[..size]) }
    if name == "IEND" { return kept }
    rest = rest[size..]
  }
}
