// Ids, wording and fingerprints. What makes one valid is part of its type, so it's checked once,
// where it's read from a request or from the disk.
import codec
import sha256

const max_id_size = 64
pub const max_wording_size = 8_000
const fingerprint_size = 16

// The team's own name for an item, such as HAZ-12, or for a build or a release.
pub type Id = Text where is_id(it)

// What an item says. Two wordings are the same only if their bytes are.
pub type Wording = Text where is_wording(it)

// How a client names the wording that it saw.
pub type Fingerprint = Text where is_fingerprint(it)

fn is_id(text: Str) -> Bool {
  1 <= text.size <= max_id_size
    and text.bytes.all(c => c is 'a'..='z' | 'A'..='Z' | '0'..='9' | '-' | '_' | '.')
}

// A control character or a change of direction could show a reviewer something other than what
// they're confirming. U+FFFD stands for a character that was lost, such as the µ of a dose.
fn is_wording(text: Str) -> Bool {
  text.size <= max_wording_size
    and not text.is_blank()
    and not text.contains("\u{fffd}")
    and text.chars.all(c => c is '\n' | '\t' or not c.is_unsafe_to_print())
}

fn is_fingerprint(text: Str) -> Bool {
  text.size == fingerprint_size and text.bytes.all(c => c is '0'..='9' | 'a'..='f')
}

// The start of the wording's SHA-256 hash, in hex.
pub fn fingerprint_of(wording: Wording) -> Fingerprint {
  codec.hex(sha256.sha256(wording)[..fingerprint_size / 2])
}

expect fingerprint_of("abc") == "ba7816bf8f01cfea"
