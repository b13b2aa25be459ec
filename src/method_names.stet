// When two methods' names read alike. README.md gives the rule, under "Method names".
import unicode

// Returns the same text for names that a sender would read alike. It ignores case, forms such as
// full-width letters, and every character that isn't known to tell two names apart. Only a gap
// between two digits is kept, as one space.
pub fn as_read(name: Str) -> Text {
  var kept = "", is_after_digit = false, is_after_gap = false
  for cluster in unicode.graphemes(plain_form(name)) {
    for c in cluster.chars {
      if tells_names_apart(c) {
        if is_after_digit and is_after_gap and unicode.is_digit(c) { kept.push(' ') }
        kept.push_char(c)
        is_after_digit = unicode.is_digit(c)
        is_after_gap = false
      } else if separates_numbers(c) {
        is_after_gap = true
      }

      if c == ' ' { break }  // NFKC writes signs such as ´ as a mark on a space.
    }
  }

  with_one_i(unicode.name_key(kept))
}

// NFKC alone would spell ™ as "TM", and run the 1 of 1½ into its fraction.
fn plain_form(name: Str) -> Text {
  var text = ""
  for c in name.chars {
    if c is '¼'..='¾' | '⅐'..='⅟' | '↉' { text.push(' ') }
    if not is_false_letter(c) { text.push_char(c) }
  }

  unicode.nfkc(text)
}

// Unicode spells or classes five signs as letters, though nobody reads them as any. The last two
// are an apostrophe, and the tatweel that stretches an Arabic word.
fn is_false_letter(c: Char) -> Bool { c is '™' | '℠' | 'ℹ' | '\u{2bc}' | '\u{640}' }

// Letters, their marks, numbers, currency signs and "+" tell two names apart, except for the few
// letters and marks that can't be seen.
fn tells_names_apart(c: Char) -> Bool {
  if is_false_letter(c) { return false }  // NFKC finds one inside a form such as ŉ.
  category = unicode.category(c)
  is_part_of_word = category.label[0] is 'L' | 'M' | 'N' and not unicode.is_default_ignorable(c)
  is_part_of_word or category is :currency_symbol or c == '+'
}

// A space or a punctuation mark between two digits makes them separate numbers. Unicode classes
// some punctuation as symbols, such as ~, − and the slash in ½.
fn separates_numbers(c: Char) -> Bool {
  category = unicode.category(c)
  c.is_space() or category.label[0] == 'P' or category is :math_symbol | :modifier_symbol
}

// Turkish pairs i with İ and ı with I. Folding case leaves ı alone, and makes İ an i and a dot.
fn with_one_i(folded: Str) -> Text {
  var text = "", is_on_i = false
  for c in unicode.nfd(folded.replace("ı", "i")).chars {
    if unicode.category(c) is not :nonspacing_mark { is_on_i = c == 'i' }
    if not (is_on_i and c == '\u{307}') { text.push_char(c) }
  }

  text
}
