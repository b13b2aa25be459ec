// The texts that staff choose.
import unicode

pub type Name = Text where not it.is_blank() and it.size <= 200, "must have 1 to 200 bytes of text"

pub type Currency = Text
  where it.size == 3 and it.bytes.all(c => c is 'A'..='Z'),
    "must be three capital letters, as in AED"

pub type BranchCode = Text
  where 1 <= it.size <= 64 and it.bytes.all(c => c is 'a'..='z' | '0'..='9' | '-'),
    "must be 1 to 64 lower-case letters, digits and hyphens"

// Returns the same text for names that a sender would read alike. It ignores case, spaces, hyphens,
// characters that can't be seen, and forms such as full-width letters.
pub fn as_read(name: Str) -> Text {
  var kept = ""
  for c in unicode.nfkc(name).chars {
    is_unseen = c.is_space() or unicode.is_default_ignorable(c) or unicode.category(c) is :control
    if not is_unseen and unicode.category(c) is not :dash_punctuation { kept.push_char(c) }
  }

  unicode.name_key(kept)
}
