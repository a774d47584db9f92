// Whether the text above a line leads into it, as "booked for" does into a wrapped date.
import unicode
import ./dates
import ./lines
import ./spans { Offset, Span }
import ./stamps

// How the text above a line ends.
pub type Ending =
  | paragraph    // with a blank line, or there's nothing above
  | sentence     // with a full stop
  | unclear      // with no punctuation, as many notes do
  | may_lead_in  // with a colon, a comma or a word that a date often follows
  | leads_in     // with a word that seldom ends a sentence

pub const lead_in_words = [
  "on", "for", "by", "from", "to", "until", "till", "since", "of", "the", "at", "and", "or",
  "between", "dated", "is", "was", "be", "see", "per", "re",
]

pub fn is_lead_in(word: Str) -> Bool {
  lead_in_words.any(known => word.equals_no_case_ascii(known))
}

// The pairs are how repair notes do end with a lead-in word, as in "heating back on".
pub const possible_lead_ins = [
  "before", "after", "due", "booked", "expected", "eta", "w/c", "around", "approx", "approx.",
  "attend", "attending", "come", "coming", "return", "returning", "arrive", "arrives", "arriving",
  "visit", "visiting", "scheduled", "rebooked", "appointment", "appt", "starts", "ends", "expires",
  "e.g.", "i.e.", "back on", "turned on", "switched on", "now on", "coming on", "is on",
  "spoken to", "attended to", "sent for", "paid for", "looked at", "stopped by", "popped by",
]

const closing_marks = ascii_set("\"')")

// Drops the full stop that ends "tues.", "mon-fri." or "(9a.m.)". The word is in small letters.
fn without_shortening_stop(word: Str) -> Text {
  body = word.trim_end_chars(closing_marks)
  stem = body.strip_suffix(".") else return word
  (_, letters) = unicode.split_suffix_where(stem, c => unicode.is_letter(c) or c == '.')
  is_short_day = dates.is_weekday(letters) and not letters.ends_with("day")
  if is_short_day or letters.trim_prefix(".") is "weds" | "a.m" | "p.m" {
    stem + word[body.size..]
  } else {
    word
  }
}

// Where notes have authors, the next one can do without the full stop of "Tues." to set it off.
fn ending_of(line: Str, has_authors: Bool) -> Ending {
  (before, last_word) = unicode.split_suffix_where(unicode.trim(line), c => not c.is_space())
  (_, previous) = unicode.split_suffix_where(unicode.trim(before), c => not c.is_space())
  var last = last_word.trim_prefix("(").lower_ascii()
  if has_authors and last.has('.') { last = without_shortening_stop(last) }
  last_two = "{previous.lower_ascii()} {last}"
  if possible_lead_ins.has(last) or possible_lead_ins.has(last_two) { return :may_lead_in }
  if dates.is_weekday(last) { return :may_lead_in }
  if lead_in_words.has(last) { return :leads_in }
  if last.size >= 3 and last.bytes.all(b => b is '-' | '=' | '_' | '*') { return :paragraph }
  match last.bytes.last_where(b => not closing_marks.has(b)) {
    some('.' | '!' | '?') => :sentence
    some(':' | ',') => :may_lead_in
    else => :unclear
  }
}

// A blank line isn't enough to end a lead-in, since pasted text is often double spaced.
table after_blank_line(above: Ending) -> Ending {
  :leads_in or :may_lead_in           => :may_lead_in
  :paragraph or :sentence or :unclear => :paragraph
}

// A quotation starts afresh. Its sentence can run on beneath it, but only by losing its mark.
table across_margin(above: Ending, was_quoted: Bool, is_quoted: Bool) -> Ending {
  _         | false | true  => :paragraph
  :leads_in | true  | false => :may_lead_in
  _         | _     | _     => above
}

// One of a cell's lines, with its line break.
pub data Line { span: Span, text: Str, is_quoted: Bool, above: Ending }

// `above` and `was_quoted` describe the text before `start`.
pub fn Line.new(cell: Str, start: Offset, above: Ending, was_quoted: Bool) -> Line {
  claim result.span == Span { start, end: lines.end_of(cell, start) }

  span = Span { start, end: lines.end_of(cell, start) }
  text = cell[start..span.end]
  is_quoted = dates.skip_spaces(text).starts_with(">")
  Line { span, text, is_quoted, above: across_margin(above, was_quoted, is_quoted) }
}

pub fn Line.is_led_into(self) -> Bool { @above == :leads_in }

// How the text ends, as far as this line.
pub fn Line.ending(self, has_authors: Bool = false) -> Ending {
  if stamps.skip_margin(@text).is_empty() {
    after_blank_line(@above)
  } else {
    ending_of(@text, has_authors)
  }
}
