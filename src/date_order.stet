// Works out whether an export puts the day or the month first. A wrong guess would move most dates
// without any sign, so there's no default.
import unicode
import ./blocks
import ./dates { DateOrder }
import ./dialects { Dialect }
import ./history { Job }
import ./stamps

type Evidence { day_first: Bool = false, month_first: Bool = false, order_matters: Bool = false }

fn Evidence.weigh(edit self, text: Str) {
  match (dates.read_date(text, :day_first)?.0, dates.read_date(text, :month_first)?.0) {
    (some(one), some(other)) => if one != other { @order_matters = true }
    (some(_), none) => @day_first = true
    (none, some(_)) => @month_first = true
    (none, none) => {}
  }
}

// Only stamps count, since a note may hold a part number or somebody else's date.
fn Evidence.weigh_stamps(edit self, cell: Str) {
  // Finding them is slow, and after the first few jobs a cell seldom has anything new to show.
  var at_most = copy self
  for line in cell.split_in(blocks.line_breaks) { at_most.weigh(stamps.skip_to_date(line)) }
  if at_most == self { return }

  for block in DateOrder.all.flat_map(order => blocks.split(cell, Dialect { order })) {
    if block.stamp is not none and not block.is_quoted {
      @weigh(stamps.skip_to_date(cell[block.start..block.end]))
    }
  }
}

pub table Unclear | message: Str {
  either          | "its dates could be day-first or month-first"
  both            | "some of its dates are day-first and some are month-first"
}

pub fn infer(jobs: [Job]) -> DateOrder {
  var evidence = Evidence {}
  for job in jobs {
    evidence.weigh(unicode.trim(job.opened))
    evidence.weigh(unicode.trim(job.closed))
    evidence.weigh_stamps(job.notes)
  }

  if evidence.day_first and evidence.month_first { fail Unclear.both }
  if evidence.month_first { return :month_first }
  if evidence.order_matters and not evidence.day_first { fail Unclear.either }
  :day_first
}
