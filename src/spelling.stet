// Takes out the differences of spelling that shouldn't keep two orders apart.
import text_search
import unicode

// Two ids, names or suppliers are the same if their keys are. An id's key keeps the most, since
// "PO-1" and "PO 1" may be two orders.
pub fn id_key(id: Str) -> Text { unicode.name_key(visible(id)) }

// The name's words, in lower case and with their accents. So "P-100" is "p 100", and not "P100".
pub fn person_or_project_key(name: Str) -> Text {
  // Symbols go first, since NFC would turn a few of them into another symbol and an accent.
  key = unicode.name_key(split_words(visible(name)).join(" "))
  if key.is_ascii() { return key }

  // Turkish pairs I with ı, and İ with i. The key has İ as an i with a second dot.
  plain = unicode.nfc(key.replace("ı", "i").replace("i\u{307}", "i"))
  split_words(plain).join(" ")  // The key has ŉ as an apostrophe and an n.
}

// A supplier's key keeps the least. It's the same for "Acme, Inc." and "ACME Inc".
pub fn supplier_key(supplier: Str) -> Text { words(supplier).join("") }

// Pasted text often brings characters that can't be seen, and anyone could add one on purpose.
fn visible(text: Str) -> Text {
  if text.bytes.all(byte => byte is ' '..='~') { return text }
  unicode.split_where(text, c => is_unseen(c)).join("")
}

fn is_unseen(c: Char) -> Bool {
  unicode.is_default_ignorable(c) or (unicode.category(c) is :control and not c.is_space())
}

// The words of `text`, in lower case and without accents, punctuation or symbols.
pub fn words(text: Str) -> List<Text> {
  // NFKC would turn these two signs into letters of the word before them.
  unmarked = visible(text).replace("™", " ").replace("℠", " ")
  folded = text_search.fold(unicode.nfkc(unmarked))
  split_words(folded).map(word => Text(word))
}

// A few of Unicode's letters don't count, since they can't be seen or are only marks.
pub fn has_letter_or_digit(text: Str) -> Bool {
  if text.bytes.any(byte => byte.is_letter() or byte.is_digit()) { return true }
  text.chars.any(c => (unicode.is_letter(c) or unicode.is_digit(c)) and not words("{c}").is_empty())
}

fn split_words(text: Str) -> List<Str> {
  var found = unicode.split_where(text, c => is_separator(c))
  found.retain(word => not word.is_empty())
  found
}

// Unicode files some apostrophes and primes under letters.
fn is_separator(c: Char) -> Bool {
  if c is 'a'..='z' | 'A'..='Z' | '0'..='9' { return false }  // This saves a search of the tables.
  c.is_space() or unicode.is_punctuation_or_symbol(c) or c is '\u{2b9}'..='\u{2bd}'
}

expect visible("\u{feff}A\u{200b}b\u{7f}\té") == "Ab\té"
expect words("Café™-Crème®, Inc℠") == ["cafe", "creme", "inc"]
