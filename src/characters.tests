import unicode

// Returns the characters of one of Unicode's own classes.
pub fn chars_of(property: Str) -> List<Char> {
  ranges = unicode.property_ranges(property) else panic("there's no such property")
  var found = List<Char>()
  for i in 0..ranges.size by 2 {
    for code in ranges[i]..=ranges[i + 1] { found.push(Char.of(u32(code)) else continue) }
  }

  found
}
