// Works out whether an export puts the day or the month first. A wrong guess would move most dates
// without any sign, so there's no default.
import unicode
import ./blocks { Block }
import ./dates { DateOrder }
import ./dialects { Dialect }
import ./history { Job }
import ./lines
import ./notes
import ./pastes/passes
import ./patterns { Pattern }
import ./phrases { Phrases }
import ./stamps

type Evidence { day_first: Bool = false, month_first: Bool = false, order_matters: Bool = false }

fn Evidence.weigh_readings<T: Equal>(edit self, day_first: T?, month_first: T?) {
  match (day_first, month_first) {
    (some(one), some(other)) => if one != other { @order_matters = true }
    (some(_), none) => @day_first = true
    (none, some(_)) => @month_first = true
    (none, none) => {}
  }
}

fn Evidence.weigh(edit self, text: Str) {
  @weigh_readings(dates.read_date(text, :day_first)?.0, dates.read_date(text, :month_first)?.0)
}

fn Evidence.weigh_short(edit self, text: Str) {
  @weigh_readings(
    dates.read_short_date(text, :day_first)?.0,
    dates.read_short_date(text, :month_first)?.0,
  )
}

fn Evidence.weigh_block(edit self, cell: Str, block: Block) {
  if block.stamp is some(stamp) and not block.is_quoted {
    date = cell[block.start + stamp.date_start..block.end]
    if stamp.lacks_year { @weigh_short(date) } else { @weigh(date) }
  }
}

// Only stamps count, since a note may hold a part number or somebody else's date.
fn Evidence.weigh_stamps(edit self, job: Job, patterns: [Pattern], phrases: Phrases) {
  cell = job.notes

  // Finding them is slow, and after the first few jobs a cell seldom has anything new to show.
  if patterns.is_empty() {
    var at_most = copy self
    for line in cell.split_in(lines.breaks) { at_most.weigh(stamps.skip_to_date(line)) }
    if at_most == self { return }
  }

  // A short date has to show its order even where the opening date has the other one.
  opened = dates.parse_cell(job.opened, :day_first) else dates.parse_cell(job.opened, :month_first)
  for order in DateOrder.all {
    dialect = passes.fit_dialect(Dialect { order, patterns, opened }, cell, phrases)
    cut = blocks.split(cell, dialect)
    for block in cut {
      if not block.needs_copy_above { @weigh_block(cell, block) }
    }

    // The others count only if they start entries, which is slower still to find out.
    in_doubt = cut.filter(block => block.needs_copy_above)
    var at_most = copy self
    for block in in_doubt { at_most.weigh_block(cell, block) }
    if at_most == self { continue }
    entries = Set.of(notes.unpack(cell, dialect, phrases).filter_map(part => part.start()))
    for block in in_doubt {
      if entries.has(block.start) { @weigh_block(cell, block) }
    }
  }
}

pub table Unclear | message: Str {
  either          | "its dates could be day-first or month-first"
  both            | "some of its dates are day-first and some are month-first"
}

pub fn infer(jobs: [Job], patterns: [Pattern] = [], phrases: Phrases = Phrases()) -> DateOrder {
  var evidence = Evidence {}
  for job in jobs {
    evidence.weigh(unicode.trim(job.opened))
    evidence.weigh(unicode.trim(job.closed))
    evidence.weigh_stamps(job, patterns, phrases)
  }

  if evidence.day_first and evidence.month_first { fail Unclear.both }
  if evidence.month_first { return :month_first }
  if evidence.order_matters and not evidence.day_first { fail Unclear.either }
  :day_first
}
