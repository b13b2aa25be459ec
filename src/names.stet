// The texts that staff choose.
import unicode

pub type Name = Text where not it.is_blank() and it.size <= 200, "must have 1 to 200 bytes of text"

pub type Currency = Text
  where it.size == 3 and it.bytes.all(c => c is 'A'..='Z'),
    "must be three capital letters, as in AED"

pub type BranchCode = Text
  where 1 <= it.size <= 64 and it.bytes.all(c => c is 'a'..='z' | '0'..='9' | '-'),
    "must be 1 to 64 lower-case letters, digits and hyphens"

// Returns the same text for names that a sender would read alike. It ignores case, forms such as
// full-width letters, and every character that isn't known to tell two names apart.
pub fn as_read(name: Str) -> Text {
  var kept = ""
  for cluster in unicode.graphemes(unicode.nfkc(name)) {
    if cluster.starts_with(" ") { continue }  // NFKC writes signs such as ´ as a mark on a space.
    for c in cluster.chars {
      if is_telling(c) { kept.push_char(c) }
    }
  }

  unicode.name_key(kept)
}

// Letters, their marks, numbers, currency signs and "+" are. A few letters and marks can't be seen.
fn is_telling(c: Char) -> Bool {
  category = unicode.category(c)
  is_part_of_word = category.label[0] is 'L' | 'M' | 'N' and not unicode.is_default_ignorable(c)
  is_part_of_word or category is :currency_symbol or c == '+'
}
