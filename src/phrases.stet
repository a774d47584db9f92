// The table of status phrases, and which of them a note says.
import unicode
import ./words { Word }

pub type Status = tenant | office | contractor | closed
pub data Phrase { text: Text, status: Status }
pub type Refusal = no_words | contradicts(Phrase)

fn Phrase.is_question(self) -> Bool { @text.ends_with("?") }

// A phrase of the table, with the keys of its words.
type KeyedPhrase { keys: List<Text>, starts_clause: List<Bool>, phrase: Phrase }
pub type Phrases { by_last_word: Map<Text, List<KeyedPhrase>>, most_words: Size = 0 }

pub fn Phrases.new() -> Phrases { Phrases { by_last_word: Map() } }

pub fn Phrases.add(edit self, phrase: Phrase) {
  keys = words.keys(phrase.text)
  last = keys.last() else fail Refusal.no_words
  edit ending_alike = @by_last_word.get_or_insert(last, [])
  for known in ending_alike {
    if known.keys == keys and known.phrase.status != phrase.status {
      fail Refusal.contradicts(known.phrase)
    }
  }

  starts_clause = words.split(phrase.text).map(word => word.gap == :clause)
  ending_alike.push(KeyedPhrase { keys, starts_clause, phrase })
  @most_words = max(@most_words, keys.size)
}

// A phrase runs across a full stop or a comma only where it has one itself.
fn KeyedPhrase.ends(self, note: [Word]) -> Bool {
  if @keys.size > note.size { return false }
  for index, word in note.last_items(@keys.size) {
    if word.key != @keys[index] { return false }
    if index > 0 and word.gap == :clause and not @starts_clause[index] { return false }
  }

  true
}

const negations = [
  "no", "not", "never", "cannot", "isnt", "arent", "wasnt", "werent", "hasnt", "havent", "hadnt",
  "doesnt", "dont", "didnt", "cant", "couldnt", "wont", "wouldnt", "shouldnt",
]

const plan_words = ["be", "once", "when", "if", "until", "unless"]

// A negation or a plan reaches through these.
const fillers = ["longer", "yet", "be", "been", "being", "fully"]

// Whether a negation that ends in this word goes on to a capital on the next line. A sentence
// seldom ends in "not" or "be", and after "Hasn't Been", one more capital shows nothing.
fn runs_on(word: Word) -> Bool {
  word.key is "not" | "be" or (word.is_capitalized and fillers.has(word.key))
}

// Finds the "not", "no longer", "hasn't been" or the like that the words from `start` on follow.
// The only punctuation that it crosses is a pair of brackets, as in "not (yet) booked".
fn negation_of(note: [Word], start: Size) -> Size? {
  var is_in_brackets = false
  for index in reverse 0..start {
    match note[index + 1].gap {
      :space => {}
      :fresh_line => if index + 1 == start and not runs_on(note[index]) { return none }
      :closing if not is_in_brackets => is_in_brackets = true
      :opening if is_in_brackets => is_in_brackets = false
      :opening | :closing | :pause | :clause => return none
    }

    if negations.has(note[index].key) {
      return if is_in_brackets { none } else { index }
    }

    if not fillers.has(note[index].key) { return none }
  }

  none
}

// Finds the "be", "once" or the like that makes a plan of the words from `start` on.
fn plan_of(note: [Word], start: Size) -> Size? {
  if note[start].gap == :fresh_line { return none }
  for index in reverse 0..start {
    if note[index + 1].gap.is_punctuation() { return none }
    if plan_words.has(note[index].key) { return index }
    if not fillers.has(note[index].key) { return none }
  }

  none
}

// Finds the word that keeps a phrase at `start` from being a fact, with or without a "re-".
fn hedge_of(note: [Word], start: Size) -> Size? {
  first = if start > 0 and note[start].has_prefix { start - 1 } else { start }
  negation_of(note, first) else plan_of(note, first)
}

fn starts_with_question_mark(text: Str) -> Bool {
  (_, rest) = unicode.split_prefix_where(text, c => c.is_space() or c is '"' | '”' | '\'' | '’')
  rest.starts_with("?")
}

// Whether one of a text's words is straight before "?" or "yet?".
fn is_asked(text: Str, note: [Word], index: Size) -> Bool {
  if starts_with_question_mark(text[note[index].end..]) { return true }
  next = note.get(index + 1) else return false
  next.key == "yet"
    and not next.gap.is_punctuation()
    and starts_with_question_mark(text[next.end..])
}

// Returns the longest phrase that these words end with, and the position of its first word.
fn Phrases.at_end_of(self, note: [Word], only_questions: Bool = false) -> (Phrase, Size)? {
  ending_alike = try @by_last_word.get((try note.last()).key)
  matches = ending_alike.filter(
    known => known.ends(note) and (known.phrase.is_question() or not only_questions)
  )
  longest = try matches.max_by(known => known.keys.size)
  (longest.phrase, note.size - longest.keys.size)
}

// Returns the last phrase in a note, since notes tell what happened and then what's next. Of those
// that end at the same word, the longest counts.
pub fn Phrases.last_in(self, text: Str) -> Phrase? {
  note = words.split(text)
  var ignored_from = note.size
  for index in reverse 0..note.size {
    (phrase, start) = @at_end_of(note[..index + 1]) else continue
    if start >= ignored_from { continue }  // It's inside a longer phrase that was ignored.
    ignored_from = start
    if hedge_of(note, start) is not none { continue }
    if not is_asked(text, note, index) { return phrase }
    (question, from) = @at_end_of(note[..index + 1], only_questions: true) else continue
    if hedge_of(note, from) is none { return question }
  }

  none
}

// Moves a cut between two words back, if it would split a phrase or part one from its hedge.
pub fn Phrases.cut_before(self, note: [Word], cut: Size) -> Size {
  // A hedge before the cut reaches its phrase through fillers, as in "not yet been fully booked".
  // Nobody uses one twice in a run, so this allows for each of them and then the longest phrase.
  most_words_ahead = fillers.size + @most_words
  var earliest = cut
  for index in cut..min(cut + most_words_ahead, note.size) {
    (_, start) = @at_end_of(note[..index + 1]) else continue
    earliest = min(earliest, hedge_of(note, start) else start)
  }

  earliest
}
