// What an archive is, to both ends of the line.
import bytes { Bytes }

pub const max_size = 1 << 44  // 16 TiB

pub type ByteCount = Int where 0 <= it <= max_size

// The receiver uses this as a file's name, so it can't be a path, or be hidden.
pub type Name = Text where is_name(it)

fn is_name(text: Str) -> Bool {
  1 <= text.size <= 200
    and not text.starts_with(".")
    and text.bytes.all(c => c is 'a'..='z' | 'A'..='Z' | '0'..='9' | '.' | '_' | '-')
}

// `digest` is the SHA-256 of the whole archive.
pub data Archive { name: Name, size: ByteCount, digest: [u8; 32] }

pub Archive is Bytes

expect Name.of("ledger-2027_01.tar.gz") is not none
expect Name.of(each("", "..", ".hidden", "a/b", "a b", "a\n", "é")) is none
