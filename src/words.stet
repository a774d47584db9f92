// Text as a list of words, so that case, punctuation and wrapping make no difference to a match.
import unicode

pub data Word {
  key: Text,    // without case or apostrophes
  start: Size,  // its byte offset
  end: Size,    // the byte offset just past it
  starts_clause: Bool,
}

fn is_word_char(c: Char) -> Bool { unicode.is_letter(c) or unicode.is_digit(c) }

fn is_apostrophe(c: Char) -> Bool { c is '\'' | '’' }

fn key_of(word: Str) -> Text {
  if word.bytes.is_ascii() and not word.has('\'') { return word.lower_ascii() }
  unicode.fold_full(word.replace("'", "").replace("’", ""))
}

fn ends_clause(gap: Str) -> Bool {
  gap.bytes.any(b => b is '.' | ',' | ';' | '!' | '?') or gap.contains(" - ")
}

pub fn split(text: Str) -> List<Word> {
  var words = List<Word>(), rest = text
  loop {
    (gap, from_word) = unicode.split_prefix_where(rest, c => not is_word_char(c))
    if from_word.is_empty() { return words }
    (word, after) = unicode.split_prefix_where(from_word, c => is_word_char(c) or is_apostrophe(c))
    words.push(Word {
      key: key_of(word),
      start: text.size - from_word.size,
      end: text.size - after.size,
      starts_clause: ends_clause(gap),
    })

    rest = after
  }
}

pub fn keys(text: Str) -> List<Text> { split(text).map(word => word.key) }

expect keys("> Tenant’s  CAFÉ\r\nisn't re-let.") == ["tenants", "café", "isnt", "re", "let"]

expect split("no, not yet").map(word => (word.end, word.starts_clause))
  == [(2, false), (7, true), (11, false)]
