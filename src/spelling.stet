// Takes out the differences of spelling that shouldn't keep two orders apart.
import text_search
import unicode

// Pasted text often brings characters that can't be seen, and anyone could add one on purpose.
pub fn visible(text: Str) -> Text {
  if text.bytes.all(byte => byte is ' '..='~') { return text }
  unicode.split_where(text, c => is_unseen(c)).join("")
}

fn is_unseen(c: Char) -> Bool {
  unicode.is_default_ignorable(c) or (unicode.category(c) is :control and not c.is_space())
}

// The words of `text`, in lower case and without accents, punctuation or symbols.
pub fn words(text: Str) -> List<Text> {
  // NFKC would turn these two signs into letters of the word before them.
  unmarked = visible(text).replace("™", " ").replace("℠", " ")
  folded = text_search.fold(unicode.nfkc(unmarked))
  unicode
    .split_where(folded, c => c.is_space() or unicode.is_punctuation_or_symbol(c))
    .filter_map(word => if word.is_empty() { none } else { Text(word) })
}

expect visible("\u{feff}A\u{200b}b\u{7f}\té") == "Ab\té"
expect words("Café™-Crème®, Inc℠") == ["cafe", "creme", "inc"]
