// Without patterns, this tells a stamp from a date that a wrapped sentence has left at the start of
// a line. It goes by how the line above ends, and by how the cell's notes have been stamped so far.
import ./dates { DateOrder }
import ./endings { Ending, Line }
import ./headings { Headed }
import ./spans { Offset }
import ./stamps { Form, Stamp }

pub type Habits {
  cell: Str,
  order: DateOrder,
  weakest: Form? = none,   // of the stamps so far
  headed: Headed? = none,  // if their authors may be headings
  all_have_authors: Bool = true,
}

pub fn Habits.new(cell: Str, order: DateOrder) -> Habits { Habits { cell, order } }

// Learns from a stamp that starts a block, and isn't quoted.
pub fn Habits.add(edit self, stamp: Stamp) {
  if edit @headed is some(notes) {
    notes.add(stamp.when.date)
  } else if @weakest is none
      and stamp.may_be_heading
      and headings.is_mostly_unsigned(@cell, @order) {
    @headed = Headed(@cell, @order, stamp.when.date)
  }

  if not (@weakest is some(form) and form.strength < stamp.form.strength) { @weakest = stamp.form }
  if not stamp.has_author() or @headed is not none { @all_have_authors = false }
}

// Whether there have been stamps, and they all had authors.
pub fn Habits.has_authors(self) -> Bool { @weakest is not none and @all_have_authors }

// `habit` is the weakest form of stamp that the cell has used so far. Where everyone has signed
// their notes, an unsigned date is likelier to be part of one.
fn starts_block(stamp: Stamp, above: Ending, habit: Form?) -> Bool {
  form = stamp.form
  is_habitual = form.strength >= (habit else form).strength
  match above {
    :paragraph => is_habitual or form != :bare
    :sentence => is_habitual or form is not :bare | :loose
    :unclear => form is :named | :signed or form.strength >= (habit else :separated).strength
    :may_lead_in => form == :signed
    :leads_in => stamp.has_initials_and_colon()
  }
}

// A booking with a firm, such as "14/03/2026 10:00 Acme Plumbing - ...", looks like a signed note.
fn resembles_booking(stamp: Stamp, above: Ending, habit: Form?) -> Bool {
  match above {
    :may_lead_in => not stamp.author.is_empty() and not stamps.is_initials(stamp.author)
    :unclear => stamp.form == :named and habit == :signed
    :leads_in => true
    :paragraph | :sentence => false
  }
}

// An unsigned date interrupts a sentence only if the authors so far are really headings.
pub fn Habits.may_interrupt(self, stamp: Stamp, line: Line) -> Bool {
  @headed is not none and line.above == :unclear and stamp.form == :separated
}

// Whether it's the first to do so, which decides how the rest of the cell is read.
fn Habits.is_in_doubt(self, stamp: Stamp, line: Line) -> Bool {
  @may_interrupt(stamp, line) and @weakest == :signed
}

// Whether what looks like a line's stamp is only a date in the note that begins at `note_start`.
pub fn Habits.is_mention(self, stamp: Stamp, line: Line, note_start: Offset) -> Bool {
  if @is_in_doubt(stamp, line) and @headed is some(notes) {
    return not line.is_quoted and notes.holds(note_start, line.span, stamp)
  }

  not starts_block(stamp, line.above, @weakest)
}

// Whether a stamp that starts a block could instead be the rest of the sentence above.
pub fn Habits.may_be_mention(self, stamp: Stamp, line: Line) -> Bool {
  @is_in_doubt(stamp, line) or resembles_booking(stamp, line.above, @weakest)
}
