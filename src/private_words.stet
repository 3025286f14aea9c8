// People name things after children and streets, as in "Ada's seat". This finds such names, which
// no email may give.
import text_search
import unicode
import ../share/roster { Roster }

// Each key is a word, or several that have been run together.
pub type PrivateWords { keys: Set<Text> }

// What has been removed from the lists counts too.
pub fn PrivateWords.new(lists: Roster) -> PrivateWords {
  var keys = Set<Text>()
  for child in lists.children {
    for key in keys_for_child(child.details.name) { keys.add(key) }
  }

  // One word isn't an address, or a home on Green Lane would rule out Green Subaru.
  for address in addresses(lists) {
    words = words_of(address)
    keys.add(words.join(""))
    for i in 1..words.size { keys.add("{words[i - 1]}{words[i]}") }
  }

  PrivateWords { keys }
}

// It goes by whole words, so "Bentley" doesn't name Ben. "Bens seat" does.
pub fn PrivateWords.are_in(self, name: Str) -> Bool {
  pieces = pieces_of(name)
  for first in 0..pieces.size {
    var run = ""
    for piece in pieces[first..] {
      run.add(piece)
      if @keys.has(run) { return true }
      if run.strip_suffix("s") is some(stem) and stem != "" and @keys.has(stem) { return true }
    }
  }

  false
}

// A home whose name has a number may go by its address.
fn addresses(lists: Roster) -> List<Text> {
  var found: List<Text> = [lists.school.address]
  for home in lists.homes {
    found.push(home.details.address)
    if home.details.name.bytes.any(byte => byte.is_digit()) { found.push(home.details.name) }
  }

  found
}

// Nobody can tell a first name from a last one, so every word counts, apart from an initial or a
// number. Chinese, Japanese and Korean needn't mark where one ends, so there any pair does too.
fn keys_for_child(name: Str) -> List<Text> {
  words = words_of(name) + unicode.split_where(name, is_cjk).flat_map(part => words_of(part))
  var keys =
    words.filter(word => has_cjk(word) or (word.char_count() > 1 and word.to_int() is none))
  pieces = pieces_of(name)
  for i in 1..pieces.size {
    if has_cjk(pieces[i - 1]) and has_cjk(pieces[i]) { keys.push("{pieces[i - 1]}{pieces[i]}") }
  }

  keys + [pieces.join("")]
}

// The mark for a long vowel belongs to no one script.
fn is_cjk(c: Char) -> Bool {
  c == 'ー' or unicode.script(c) is :han | :hiragana | :katakana | :hangul | :bopomofo
}

fn has_cjk(text: Str) -> Bool { text.chars.any(is_cjk) }

fn words_of(text: Str) -> List<Text> {
  unicode
    .split_where(text, c => not unicode.is_word_char(c) or c == '_')
    .map(word => pieces_of(word).join(""))
    .filter(word => not word.is_empty())
}

// Cuts text wherever a word may begin, as in "AdaSeat2", and drops capitals, accents and
// punctuation. In a script with no capitals, which may have no spaces, that's at every letter.
fn pieces_of(text: Str) -> List<Text> {
  var spaced = "", previous: Char = ' '
  for c in unicode.nfkc(text).chars {
    if not continues_word(previous, c) { spaced.push(' ') }
    if unicode.is_letter(c) or unicode.is_digit(c) { spaced.push_char(c) }
    previous = c
  }

  unicode.words(spaced).map(piece => text_search.fold(piece)).filter(piece => not piece.is_empty())
}

fn continues_word(previous: Char, next: Char) -> Bool {
  (unicode.is_digit(previous) and unicode.is_digit(next))
    or (unicode.is_lower(previous) and unicode.is_lower(next))
    or (unicode.is_upper(previous) and (unicode.is_upper(next) or unicode.is_lower(next)))
}
