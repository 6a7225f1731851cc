// What codes for absence tend to look like, whichever field they're in.
import unicode
import ./number { Number, Range }

// Why a value looks like a code.
pub table Clue     | description: Str {
  blank            | "is blank"
  placeholder      | "is a common placeholder"
  placeholder_date | "is a common placeholder for a date"
  nines            | "is a string of nines"
  repeated_digit   | "is one digit repeated"
  fill_value       | "is a number that programs fill gaps with"
  stray_number     | "is a common code, and lies apart from the field's values"
  not_a_number     | "is text in a field of numbers"
  like_a_code      | "differs from a declared code only in its case"
}

const placeholders: Set<Text> = Set.of(
  (
    "na|n/a|n.a.|n.a|#n/a|<na>|nan|-nan|nat|null|(null)|\\n|nil|none|undefined|nd|n/d|n.d.|dk|unk|"
      + "unknown|missing|refused|declined|don't know|don’t know|no answer|no response|no data|"
      + "not applicable|not available|not asked|not known|not stated|prefer not to say"
  ).split_text("|").map(word => Text(word))
)

// Each is without its separators, so that it stands for 9999-12-31 and 9999/12/31 alike.
const placeholder_dates: List<Text> = [
  "00000000", "00010101", "18991230", "19000101", "01011900", "99990101", "99990909", "99991231",
  "12319999", "31129999", "99999999",
]

// Returns a text that's the same for words that differ only in case. German capitals have SS for ß,
// and Turkish ones have İ for i and I for ı, so those four count as one letter.
pub fn caseless(text: Str) -> Text {
  if text.is_ascii() { return text.lower_ascii() }

  // Folding makes İ an i with a combining dot. Few cells have either, and looking first saves a
  // copy.
  var folded = unicode.fold_full(text)
  for other_i in ["i\u{307}", "ı"] {
    if folded.contains(other_i) { folded = folded.replace(other_i, "i") }
  }

  folded
}

// Says whether a text is a blank or a placeholder, which would be suspected in any field.
pub fn placeholder_clue(caseless_text: Str) -> Clue? {
  word = unicode.trim(caseless_text)
  if word.is_empty() { return :blank }
  if placeholders.has(word) or is_punctuation(word) or is_dot_letter(word) { return :placeholder }
  if is_placeholder_date(word) { :placeholder_date } else { none }
}

fn is_punctuation(word: Str) -> Bool {
  word.chars.all(char => char is '.' | '-' | '?' | '*' | '_' | '–' | '—')
}

// SAS and Stata write their reasons as .a to .z.
fn is_dot_letter(word: Str) -> Bool { word.size == 2 and word[0] == '.' and word[1].is_letter() }

// A time of day may follow the date.
fn is_placeholder_date(word: Str) -> Bool {
  date = word.cut(' ').0.cut('t').0
  date.size == 10 and placeholder_dates.has(date.replace("-", "").replace("/", "").replace(".", ""))
}

// The limits of integer types, and the null of well logs.
const fill_values: List<F64> = [
  32767.0, 32768.0, 65535.0, 2147483647.0, 2147483648.0, 4294967295.0, 9223372036854775807.0,
  999.25,
]

// Rounded up, the largest double is too large for a float, so it's compared exactly.
const largest_double = Range { low: Number.parse("1.797e308"), high: Number.parse("1.8e308") }

// Judges a number whose look is enough to suspect it. The text is its cell.
pub fn number_clue(text: Str, number: Number) -> Clue? {
  if number.plain_text(text.size + 20) is some(plain) {
    digits = plain.trim_prefix("-")
    if is_nines(digits) { return :nines }
    if digits.size >= 3 and is_repeated_digit(digits) { return :repeated_digit }
    if plain == "99991231" { return :placeholder_date }
  }

  if largest_double.has(number.abs()) { return :fill_value }
  if is_fill_value((try text.to_float()).abs()) { :fill_value } else { none }
}

// Such as 99, 998, 9997 and 99.9.
fn is_nines(digits: Str) -> Bool {
  (whole, fraction) = digits.cut('.')
  rest = whole.trim_start_chars("9")
  if whole.size < 2 { return false }
  if fraction is some(places) { return rest == "" and places.trim_start_chars("9") == "" }
  rest is "" | "8" | "7"
}

fn is_repeated_digit(digits: Str) -> Bool {
  digits.trim_chars("6") == "" or digits.trim_chars("7") == "" or digits.trim_chars("8") == ""
}

// The ranges are fills that are stored in 32 bits, and printed to varying precision: 1e20, 1e30,
// NetCDF's and the largest.
fn is_fill_value(size: F64) -> Bool {
  fill_values.has(size)
    or 1e20 <= size <= 1.0000001e20
    or 1e30 <= size <= 1.0000001e30
    or 9.969e36 <= size <= 9.97e36
    or 3.4e38 <= size <= 3.403e38
}

// Whether a number is often a code, but too often a real value to suspect by its look alone. The
// text is its cell.
pub fn is_common_code(text: Str, number: Number) -> Bool {
  plain = number.plain_text(text.size) else return false
  digits = plain.trim_prefix("-")
  digits is "7" | "8" | "9" | "66" | "77" | "88" | "96" | "996" | "9996"
    or (digits.strip_prefix("9.") is some(places) and places.trim_start_chars("9") == "")
    or (number.sign < 0 and digits.size == 1)
}
