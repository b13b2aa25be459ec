// The names and codes that staff choose, and what each may contain.

pub type Name = Text where not it.is_blank() and it.size <= 200, "must have 1 to 200 bytes of text"

pub type Currency = Text
  where it.size == 3 and it.bytes.all(c => c is 'A'..='Z'),
    "must be three capital letters, as in AED"

pub type BranchCode = Text
  where 1 <= it.size <= 64 and it.bytes.all(c => c is 'a'..='z' | '0'..='9' | '-'),
    "must be 1 to 64 lower-case letters, digits and hyphens"
