// Tells routes apart by their bytes.
import codec
import ./inputs

// In hex digits. With the longest name and quality, a checked file's name just fits in 255 bytes.
pub const digest_size = 12

// The start of the SHA-256 of some routes.
pub type Digest = Int where 0 <= it < 1 << (4 * digest_size)

pub fn digest_of(routes: Path) -> Digest {
  parse_digest(inputs.fingerprint(routes).first_bytes(digest_size)) else panic("it's in hex")
}

pub fn parse_digest(text: Str) -> Digest? {
  if is_hex(text, digest_size) { Digest.of(try text.parse_digits(16)) } else { none }
}

pub fn is_hex(text: Str, size: Int) -> Bool {
  text.size == size and codec.from_hex(text) is not none
}
