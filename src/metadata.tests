fn segment(marker: u8, body: [u8]) -> List<u8> {
  var bytes: List<u8> = [0xff, marker]
  bytes.put_be16(u16(body.size + 2))
  bytes.extend(body)
  bytes
}

// This has an escaped 0xff and a restart marker in it.
const scan: [u8] = [0xff, 0xda, 0, 3, 1, 7, 0xff, 0x00, 8, 0xff, 0xd0, 9]

// A little-endian directory, whose second entry is an orientation of 6.
const phone_exif: [u8] = [
  'E', 'x', 'i', 'f', 0, 0, 'I', 'I', 42, 0, 8, 0, 0, 0, 2, 0,
  0x0f, 0x01, 2, 0, 4, 0, 0, 0, 'h', 'o', 'm', 'e',
  0x12, 0x01, 3, 0, 1, 0, 0, 0, 6, 0, 0, 0,
]

pub fn phone_photo() -> List<u8> {
  notes = concat([segment(0xe1, phone_exif), segment(0xe1, "XMP home"), segment(0xfe, "home")])
  concat([jpeg_start, [0xff], notes, segment(0xdb, "table"), scan, jpeg_end, "a video of home"])
}

test "a JPEG keeps its picture and which way is up, and nothing else" {
  expected = concat([jpeg_start, exif_with_only(6), segment(0xdb, "table"), scan, jpeg_end])
  expect strip(phone_photo()) == expected
  expect strip(expected) == expected
}

// Version 1.1, with 72 dots to the inch each way.
const jfif: [u8] = ['J', 'F', 'I', 'F', 0, 1, 1, 1, 0, 72, 0, 72]

test "a JPEG loses the preview in its header, which may show what was cropped away" {
  with_preview =
    concat([jpeg_start, segment(0xe0, concat([jfif, [2, 1], "a home"])), scan, jpeg_end])
  without = concat([jpeg_start, segment(0xe0, concat([jfif, [0, 0]])), scan, jpeg_end])
  expect strip(with_preview) == without and strip(without) == without
}

// Version 100, with no flags, and colors in YCbCr.
const adobe: [u8] = ['A', 'd', 'o', 'b', 'e', 0, 100, 0, 0, 0, 0, 1]

test "whatever its label, nothing follows a segment's settings into the kept file" {
  marker = u8(if each(true, false) { each(0xe0..=0xef) } else { 0xfe })
  settings: List<u8> =
    each([], concat([jfif, [0, 0]]), copy adobe, copy phone_exif, concat(["JFXX\0"]))
  with_note = concat([jpeg_start, segment(marker, concat([settings, "a note"])), scan, jpeg_end])
  expect strip(with_note) == strip(concat([jpeg_start, segment(marker, settings), scan, jpeg_end]))
}

test "a JPEG keeps the segments that say what its colors are" {
  colors = each(segment(0xee, adobe), segment(0xe2, "ICC_PROFILE\0 of a screen"))
  photo = concat([jpeg_start, colors, scan, jpeg_end])
  expect strip(photo) == photo
}

fn chunk(name: Str, body: Str) -> List<u8> {
  var bytes = List<u8>()
  bytes.put_be32(u32(body.size))
  concat([bytes, name, body, "csum"])
}

test "a PNG keeps only the chunks that draw it" {
  (header, pixels, end) = (chunk("IHDR", "size"), chunk("IDAT", "pixels"), chunk("IEND", ""))
  file =
    concat([png_start, header, chunk("eXIf", "home"), pixels, chunk("tEXt", "home"), end, "home"])
  expect strip(file) == concat([png_start, header, pixels, end])
}

test "a photo that's cut short is refused, and so is any other kind of file" {
  photo = phone_photo()
  end = photo.find_bytes(jpeg_end) else never
  expect strip(photo[..each(0..=end + 1)]) is none
  expect strip("<svg onload='alert(1)'/>") is none
}

test "a damaged photo is refused, or else has nothing left to strip" (at: u8, byte: u8) {
  var photo = phone_photo()
  photo[Int(at) % photo.size] = byte
  if strip(photo) is some(stripped) { expect strip(stripped) == stripped }
}
