// README.md's rule for method names, on generated names and on whole classes of characters.
import ./names { Name }
import ./prices { Method, PriceTable }
import ./samples { bank }

// Returns the characters of one of Unicode's own classes.
fn chars_of(property: Str) -> List<Char> {
  ranges = unicode.property_ranges(property) else panic("there's no such property")
  var found = List<Char>()
  for i in 0..ranges.size by 2 {
    for code in ranges[i]..=ranges[i + 1] { found.push(Char.of(u32(code)) else continue) }
  }

  found
}

fn read_alike(one: Str, other: Str) -> Bool { as_read(one) == as_read(other) }

test "a letter reads the same in either case, by Turkish rules too, however it's composed" {
  for c in chars_of("Cased_Letter") {
    if c == 'ℹ' { continue }  // It's a sign, though Unicode calls it a letter.
    name = unicode.nfkd("a{c}z")
    turkish_upper = unicode.upper(name.replace("i", "İ"))
    turkish_lower = unicode.lower(name.replace("I\u{307}", "i").replace("I", "ı"))
    for other in [name, unicode.upper(name), unicode.lower(name), turkish_upper, turkish_lower] {
      expect read_alike("a{c}z", other)
    }
  }
}

test "a sign that doesn't count changes no name, wherever it's put" (before: Text, after: Text) {
  for sign in ["™", "℠", "ℹ", "\u{2bc}", "\u{640}"] {
    expect read_alike("{before}{sign}{after}", "{before}{after}")
  }
}

test "any space or punctuation parts two numbers, and nothing unseen does" {
  for c in chars_of(each("White_Space", "Dash", "Punctuation")) {
    expect read_alike("2{c}4", "2 4") and not read_alike("2{c}4", "24")
  }

  for c in chars_of("Default_Ignorable_Code_Point") { expect read_alike("2{c}4", "24") }
}

table Gap  | text: Str {
  space    | " "
  hyphen   | "-"
  dash     | " – "
  point    | "."
  slash    | "/"
  tilde    | "~"
  brackets | ") ("
}

type Number = Int where 1 <= it <= 2 or 11 <= it <= 12
type Numbers = List<(Number, Gap)> where it.size <= 3

fn name_with(numbers: Numbers) -> Text {
  "Bank {numbers.map(((number, gap)) => "{number}{gap.text}").join("")}days"
}

test "names read alike just when they have the same numbers" (names: [Numbers]) {
  for one in names {
    for other in names {
      expect read_alike(name_with(one), name_with(other))
        == (one.map(it => it.0) == other.map(it => it.0))
    }
  }
}

test read_alike {
  "1½ days", "1 1/2 days"    => true
  "1½ days", "1 ½ days"      => true
  "1½ days", "11/2 days"     => false
  "٢-٤", "٢٤"                => false
  "２－４", "2-4"            => true
  "24 hours", "24hours"      => true
  "2®4", "24"                => true
  "10,000", "10000"          => false
  "GCash™", "GCashTM"        => false
  "Cash ℹ\u{fe0f}", "Cash i" => false
  "Pik", "Pík"               => false
  "Zloty", "Żloty"           => false
}

// Says whether a table may list a method of this name beside "Cash pickup".
fn can_go_beside_cash(name: Name) -> Bool {
  methods: List<Method> = [Method { ..bank, name: "Cash pickup" }, Method { ..bank, name }]
  PriceTable { name: "Test", currency: "AED", smallest_coin: 1, methods }.methods_read_apart()
}

test can_go_beside_cash {
  "cash  PICKUP"        => false
  "Cash\tpickup"        => false
  "Cash\u{a0}pickup"    => false
  "Cash pick\u{200b}up" => false
  "Cash pickup\u{1}"    => false
  "Cash pick-up"        => false
  "Cash pick up"        => false
  "Cash pick\u{2212}up" => false  // a minus sign
  "Cash pick\u{2043}up" => false  // a hyphen bullet
  "Cash\u{2800}pickup"  => false  // a blank in braille
  "Cash pickup\u{fff9}" => false  // an unseen mark for annotations
  "\u{ff23}ash pickup"  => false
  "Cash pickup+"        => true
  "Cash pickup 2"       => true
  "Cash pickup (Cebu)"  => true
  "現金受取"            => true
}

test "no space, dash, punctuation or unseen character makes another method" {
  property = each(
    "White_Space",
    "Dash",
    "Punctuation",
    "Default_Ignorable_Code_Point",
    "Format",
    "Control",
    "Braille",
  )
  expect chars_of(property).filter(c => can_go_beside_cash("Cash pick{c}up")) == []
}

test "a letter, a digit or a currency sign does make another method" {
  property = each("Uppercase_Letter", "Hiragana", "Decimal_Number", "Currency_Symbol")
  expect chars_of(property).filter(c => not can_go_beside_cash("Cash pickup {c}")) == []
}
