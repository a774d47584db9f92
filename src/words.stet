// Text as a list of words, so that case, punctuation and wrapping make no difference to a match.
import unicode
import ./lines

// What parts a word from the one before it.
pub type Gap =
  | space       // or anything else that a sentence reads straight through
  | fresh_line  // a line break, and then a word with a capital, such as "Awaiting"
  | opening     // just an opening bracket
  | closing     // just a closing bracket
  | pause       // a colon, a dash, a slash or the like
  | clause      // a full stop, a comma or the like

pub fn Gap.is_punctuation(self) -> Bool { self is not :space | :fresh_line }

pub data Word {
  key: Text,    // without case or apostrophes
  start: Size,  // its byte offset
  end: Size,    // the byte offset just past it
  gap: Gap,
  is_capitalized: Bool,  // as "Awaiting" is, and "AWAITING" isn't
  has_prefix: Bool,      // It's the second half of a word such as "re-booked".
}

fn is_word_char(c: Char) -> Bool { unicode.is_letter(c) or unicode.is_digit(c) }

fn is_apostrophe(c: Char) -> Bool { c is '\'' | '’' }

// Whether a cut at this byte offset would split a word.
pub fn is_mid_word(text: Str, at: Size) -> Bool {
  (_, before) = unicode.split_suffix_where(text[..at].last_bytes(4), c => is_word_char(c))
  next = text[at..].trim_prefix("'").trim_prefix("’")
  not before.is_empty() and next.bytes.decode_char(0) is some((c, _)) and is_word_char(c)
}

fn key_of(word: Str) -> Text {
  if word.bytes.is_ascii() and not word.has('\'') { return word.lower_ascii() }
  unicode.fold_full(word.replace("'", "").replace("’", ""))
}

fn is_capitalized(word: Str) -> Bool {
  word.get(0) is some('A'..='Z') and word.get(1) is some('a'..='z')
}

fn is_pause(c: Char) -> Bool {
  c is '(' | ')' | '[' | ']' | '{' | '}' | '-' | '‒' | '–' | '—' | '―'
    or c is ':' | '…' | '/' | '\\' | '|' | '•'
}

fn gap_before(word: Str, gap: Str) -> Gap {
  if gap is " " | "-" { return :space }
  if gap.bytes.any(b => b is '.' | ',' | ';' | '!' | '?') or gap.contains(" - ") { return :clause }
  is_fresh_line = gap.find_in(lines.breaks) is not none and is_capitalized(word)
  match gap.char_list().filter(c => is_pause(c)) {
    [] => if is_fresh_line { :fresh_line } else { :space }
    ['(' | '[' | '{'] if not is_fresh_line => :opening
    [')' | ']' | '}'] if not is_fresh_line => :closing
    else => :pause
  }
}

// A word may be wrapped after its hyphen.
fn is_hyphen(gap: Str) -> Bool {
  unicode.split_suffix_where(gap, c => c.is_space()).0 is "-" | "\u{2010}" | "\u{2011}"
}

pub fn split(text: Str) -> List<Word> {
  var words = List<Word>(), rest = text
  loop {
    (gap, from_word) = unicode.split_prefix_where(rest, c => not is_word_char(c))
    if from_word.is_empty() { return words }
    (word, after) = unicode.split_prefix_where(from_word, c => is_word_char(c) or is_apostrophe(c))
    words.push(Word {
      key: key_of(word),
      start: text.size - from_word.size,
      end: text.size - after.size,
      gap: gap_before(word, gap),
      is_capitalized: is_capitalized(word),
      has_prefix: words.last()?.key == "re" and is_hyphen(gap),
    })

    rest = after
  }
}

pub fn keys(text: Str) -> List<Text> { split(text).map(word => word.key) }

expect keys("> Tenant’s  CAFÉ\r\nisn't re-let.") == ["tenants", "café", "isnt", "re", "let"]

expect split("no, not yet").map(word => (word.end, word.gap))
  == [(2, Gap.space), (7, Gap.clause), (11, Gap.space)]
