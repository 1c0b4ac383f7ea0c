// How an aircraft's registration may be written, and which spellings mean the same aircraft.

pub fn is_valid(registration: Str) -> Bool {
  registration.size <= 12
    and registration.bytes.all(it => is_letter_or_digit(it) or it is '-' | ' ')
    and registration.bytes.any(it => is_letter_or_digit(it))
}

fn is_letter_or_digit(byte: u8) -> Bool { byte is 'A'..='Z' | 'a'..='z' | '0'..='9' }

// Two registrations are the same if their keys are.
pub fn key_of(registration: Str) -> Text {
  registration.upper_ascii().replace("-", "").replace(" ", "")
}

expect ["D-1234", "d 1234", "7", "z", " -A- ", "ABCDEFGHIJKL"].all(it => is_valid(it))
expect not ["", " ", "--", "D/1234", "D-Ä123", "D–1234", "D\t1", "ABCDEFGHIJKLM"].any(is_valid)
expect ["d-1234", "D 1234", "d1234", " D--12 34 "].all(it => key_of(it) == "D1234")
