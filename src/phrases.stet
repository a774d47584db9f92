// The table of status phrases, and which of them a note says.
import ./words { Word }

pub type Status = tenant | office | contractor | closed
pub data Phrase { text: Text, status: Status }
pub type Refusal = no_words | contradicts(Phrase)

type Pattern { keys: List<Text>, starts_clause: List<Bool>, phrase: Phrase }
pub type Phrases { by_last_word: Map<Text, List<Pattern>> }

pub fn Phrases.new() -> Phrases { Phrases { by_last_word: Map() } }

pub fn Phrases.add(edit self, phrase: Phrase) {
  keys = words.keys(phrase.text)
  last = keys.last() else fail Refusal.no_words
  edit patterns = @by_last_word.get_or_insert(last, [])
  for known in patterns {
    if known.keys == keys and known.phrase.status != phrase.status {
      fail Refusal.contradicts(known.phrase)
    }
  }

  starts_clause = words.split(phrase.text).map(word => word.starts_clause)
  patterns.push(Pattern { keys, starts_clause, phrase })
}

// A phrase runs across a full stop or a comma only where it has one itself.
fn Pattern.ends(self, note: [Word]) -> Bool {
  if @keys.size > note.size { return false }
  for index, word in note.last_items(@keys.size) {
    if word.key != @keys[index] { return false }
    if index > 0 and word.starts_clause and not @starts_clause[index] { return false }
  }

  true
}

const negations = ["no", "not", "never", "isnt", "arent", "wasnt", "hasnt", "havent"]
const negation_fillers = ["longer", "yet", "been"]

// Whether the words from `start` on follow "not", "no longer", "hasn't been" or the like.
fn is_negated(note: [Word], start: Size) -> Bool {
  for index in reverse 0..start {
    if note[index + 1].starts_clause { return false }
    if not negation_fillers.has(note[index].key) { return negations.has(note[index].key) }
  }

  false
}

// Returns the last phrase in a note, since notes tell what happened and then what's next. Of those
// that end at the same word, the longest counts.
pub fn Phrases.last_in(self, text: Str) -> Phrase? {
  note = words.split(text)
  for index, word in reverse note {
    patterns = @by_last_word.get(word.key) else continue
    matches = patterns.filter(pattern => pattern.ends(note[..index + 1]))
    longest = matches.max_by(pattern => pattern.keys.size) else continue
    if not is_negated(note, index + 1 - longest.keys.size) { return longest.phrase }
  }

  none
}
