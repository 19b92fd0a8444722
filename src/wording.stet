// Measures how alike two descriptions are, by the words that they share.
import unicode
import ./spelling

pub type Percent = Int where 0 <= it <= 100

// Words that say which piece or which period an order is for, and not what was bought.
const filler: Str = """
  an and at by for from in no of on or the to with
  additional balance batch batches final installment instalment lot order part phase remainder stage
  ref week month q1 q2 q3 q4
  january february march april may june july august september october november december
  jan feb mar apr jun jul aug sep sept oct nov dec
  """

// Roman numerals stop short of XL, which is a size.
const number_words: Str = """
  zero one two three four five six seven eight nine ten eleven twelve thirteen fourteen fifteen
  sixteen seventeen eighteen nineteen twenty thirty forty fifty sixty seventy eighty ninety
  hundred thousand million
  zeroth first second third fourth fifth sixth seventh eighth ninth tenth eleventh twelfth
  thirteenth fourteenth fifteenth sixteenth seventeenth eighteenth nineteenth twentieth thirtieth
  fortieth fiftieth sixtieth seventieth eightieth ninetieth hundredth thousandth millionth
  i ii iii iv v vi vii viii ix x xi xii xiii xiv xv xvi xvii xviii xix
  xx xxi xxii xxiii xxiv xxv xxvi xxvii xxviii xxix
  xxx xxxi xxxii xxxiii xxxiv xxxv xxxvi xxxvii xxxviii xxxix
  """

// Any other plural of a number, such as "tens", is a word.
const number_plurals: Str = "ones twos threes firsts seconds thirds 1sts 2nds 3rds 4ths"

const ignored_words: Set<Text> = Set.of(
  filler.words().list().flat_map(word => ["{word}", "{word}s"])
    + "{number_words} {number_plurals}".words().map(word => Text(word))
)

const irregular_plurals: Map<Text, Text> = Map.of_pairs([
  ("analyses", "analysis"),
  ("bookshelves", "bookshelf"),
  ("knives", "knife"),
  ("loaves", "loaf"),
  ("mice", "mouse"),
  ("scarves", "scarf"),
  ("shelves", "shelf"),
])

// The stems of a description's telling words, in order and without repeats.
pub type Wording { pub readonly stems: List<Text> }
  claim every j in 0..@stems.size {
    every i in 0..j { @stems[i] < @stems[j] }
  }

pub fn Wording.new(description: Str) -> Wording {
  var stems = spelling.words(description).filter(word => is_telling(word)).map(word => stem(word))
  stems.sort()
  stems.dedup()
  Wording { stems }
}

// A Chinese or Japanese character, which is two columns wide, is often a whole word.
fn is_telling(word: Str) -> Bool {
  (word.char_count() > 1 or unicode.display_width(word) > 1)
    and not is_number_in_digits(word)
    and not ignored_words.has(word)
}

fn is_number_in_digits(word: Str) -> Bool {
  (digits, rest) = unicode.split_prefix_where(word, c => unicode.is_digit(c))
  not digits.is_empty() and rest is "" | "st" | "nd" | "rd" | "th"
}

// Gives a singular and its plural the same ending, as in batteri for battery and batteries. The s
// of a singular can't be told from a plural's, so lens and lenses both become len.
fn stem(word: Str) -> Text {
  var root: Str = irregular_plurals.get(word) else word
  while root.size > 2
      and (root.ends_with("e") or root.ends_with("s"))
      and not root.ends_with("ss") {
    root = root[..root.size - 1]
  }

  if root.strip_suffix("y") is some(rest) { "{rest}i" } else { root }
}

// The share of both descriptions' words that the other has too, rounded down. Two descriptions
// that say nothing are alike, so that leaving them blank doesn't hide a split.
pub spec fn shared_percent(one: Wording, other: Wording) -> Int {
  word_count = one.stems.size + other.stems.size
  if word_count == 0 { return 100 }
  200 * one.stems.count(word => other.stems.has(word)) / word_count
}

pub fn Wording.similarity(self, other: Wording) -> Percent {
  claim result == shared_percent(self, other)

  word_count = @stems.size + other.stems.size
  if word_count == 0 { return 100 }
  var mine = 0, theirs = 0, matched = 0
  while mine < @stems.size and theirs < other.stems.size {
    invariant matched == 2 * @stems[..mine].count(word => other.stems.has(word))
    invariant every i in mine..@stems.size {
      every j in 0..theirs { other.stems[j] < @stems[i] }
    }

    if @stems[mine] == other.stems[theirs] {
      matched += 2
      mine += 1
      theirs += 1
    } else if @stems[mine] < other.stems[theirs] {
      mine += 1
    } else {
      theirs += 1
    }
  }

  100 * matched / word_count
}
