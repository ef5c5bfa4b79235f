// Compares loosely typed words with the words that they may stand for.
import text_search
import unicode

const filler: Set<Text> =
  Set.of(["an", "and", "at", "by", "for", "from", "in", "of", "on", "the", "to", "with"])

// Letters that have no accent to remove, and how they're typed on an English keyboard.
const plain_spellings: List<(Text, Text)> = [
  ("ß", "ss"),
  ("æ", "ae"),
  ("œ", "oe"),
  ("ø", "o"),
  ("ł", "l"),
  ("đ", "d"),
  ("'", ""),
  ("’", ""),
]

// Returns a text's words in lower case, without accents or punctuation.
pub fn plain(text: Str) -> List<Text> {
  var folded = text_search.fold(unicode.nfkc(text))
  for (letter, spelling) in plain_spellings { folded = folded.replace(letter, spelling) }
  unicode
    .split_where(folded, c => c.is_space() or unicode.is_punctuation_or_symbol(c))
    .filter(word => not word.is_empty())
    .map(word => "{word}")
}

// Returns the words that tell one title from another. That includes the "A" of "hepatitis A", but
// not one that opens a phrase.
pub fn significant(text: Str) -> List<Text> {
  var found = List<Text>()
  for phrase in unicode.split_where(text, c => c is '.' | ',' | ':' | ';' | '?' | '(' | '—') {
    var follows_word = false
    for word in plain(phrase) {
      follows_word = not filler.has(word) and (word != "a" or follows_word)
      if follows_word { found.push(word) }
    }
  }

  found
}

// A numeral is never abbreviated or misspelled: "Part VII" isn't short for "Part VIII".
pub fn is_numeral(word: Str) -> Bool {
  word.bytes.any(c => c.is_digit()) or word.bytes.all(c => c is 'i' | 'v' | 'x')
}

// Allows one letter added, dropped or swapped with the next in a long word, or z for s. Other slips
// too often make another word, as in "nitrate" and "nitrite", or "typical" and "atypical".
pub fn is_spelling_of(typed: Str, word: Str) -> Bool {
  if typed == word { return true }
  start = typed.common_prefix(word).size
  if min(typed.size, word.size) < 5 or start == 0 or is_numeral(typed) or is_numeral(word) {
    return false
  }

  end = typed[start..].common_suffix(word[start..]).size
  ours = typed[start..typed.size - end].char_list()
  theirs = word[start..word.size - end].char_list()
  ours.size + theirs.size == 1
    or (ours.size == 2 and ours == theirs.reversed())
    or typed.replace("z", "s") == word.replace("z", "s")
}

pub fn stands_for(typed: Str, word: Str) -> Bool {
  is_cut_short = typed.size >= 3 and word.starts_with(typed) and not is_numeral(word)
  is_cut_short or is_spelling_of(typed, word)
}

// Returns the most typed words that can be paired, in order, with words that they stand for.
pub fn count_in_order(typed: [Text], full: [Text]) -> Int {
  var best = List.filled(full.size + 1, 0)
  for typed_word in typed {
    var diagonal = 0
    for at, word in full {
      paired = if stands_for(typed_word, word) { diagonal + 1 } else { 0 }
      diagonal = best[at + 1]
      best[at + 1] = max(paired, max(best[at], best[at + 1]))
    }
  }

  best[full.size]
}

// Journals are abbreviated much harder than titles, as in "Proc Natl Acad Sci" and "PNAS".
pub fn names_journal(typed: Str, journal: Str) -> Bool {
  ours = journal_words(typed)
  theirs = journal_words(journal)
  if ours.is_empty() or theirs.is_empty() { return false }
  if ours.size != theirs.size { return is_acronym(ours, theirs) or is_acronym(theirs, ours) }

  for at, word in ours {
    if not (is_contraction(word, theirs[at]) or is_contraction(theirs[at], word)) { return false }
  }

  true
}

// Leaves out what people often do: the "preprint" and number of "arXiv preprint arXiv:1706.03762",
// and the country of "Proc Natl Acad Sci USA".
fn journal_words(name: Str) -> List<Text> {
  var found = plain(name).filter(word => {
    not filler.has(word) and word != "preprint" and word.to_int() is none
  })

  found.dedup()

  var joined = found.join(" ").replace(" a ", " ")
  for country in [" united states america", " usa", " u s a"] {
    joined = joined.trim_suffix(country)
  }

  joined.words().map(word => "{word}")
}

fn is_acronym(short: [Text], full: [Text]) -> Bool {
  short.size == 1 and short[0] == full.map(word => word.first_chars(1)).join("")
}

// "J" is the start of "journal", and "natl" is the start of "national" with its last letter.
fn is_contraction(short: Str, word: Str) -> Bool {
  stem = short.common_prefix(word)
  stem == short or (stem.size >= 3 and word.ends_with(short[stem.size..]))
}
