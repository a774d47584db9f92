// Reads the export and the phrase table from CSV.
import csv
import unicode
import ./history { Job }
import ./markers { Marker }
import ./phrases { Phrase, Phrases, Status }
import ./words

pub data Unusable { message: Text }

// Windows-1252 differs from Latin-1 only in the bytes from 0x80 to 0x9f.
const windows_1252_from_0x80 = "€\u{81}‚ƒ„…†‡ˆ‰Š‹Œ\u{8d}Ž\u{8f}\u{90}‘’“”•–—˜™š›œ\u{9d}žŸ"

// Old systems and Excel often write Windows-1252, so that's assumed of a file that isn't UTF-8.
pub fn decode(bytes: [u8], edit warnings: List<Text>) -> Text {
  if bytes.starts_with([0xff, 0xfe]) or bytes.starts_with([0xfe, 0xff]) {
    fail Unusable { message: "it's in UTF-16, so save it again as UTF-8" }
  }

  if bytes.utf8() is some(text) { return text }
  warnings.push("it isn't UTF-8, so it was read as Windows-1252")
  special = windows_1252_from_0x80.char_list()
  var text = ""
  for byte in bytes {
    text.push_char(if byte is 0x80..=0x9f { special[byte - 0x80] } else { Char(byte) })
  }

  text
}

// A CSV file with a header. Its columns are found by their words, so "Waiting on" is "waiting_on".
type Sheet { reader: csv.Reader, header: List<Text> = [] }

fn Sheet.new(text: Str) -> Sheet {
  var sheet = Sheet { reader: csv.reader(text, csv.guess_separator(text)) }
  if not sheet.next() { fail Unusable { message: "it's empty" } }
  sheet.header = sheet.reader.row
  sheet
}

// Moves to the next row that isn't blank.
fn Sheet.next(edit self) -> Bool {
  loop {
    has_row = @reader.next() catch e { fail Unusable { message: "{e}" } }
    if not has_row { return false }
    if @reader.row.all(cell => cell.is_blank()) { continue }
    if @header.is_empty() or @reader.row.size == @header.size { return true }
    fail @refusal(
      "it has {@reader.row.size.with_noun("cell", "cells")}, and the header has {@header.size}"
    )
  }
}

fn Sheet.refusal(self, reason: Str) -> Unusable {
  Unusable { message: "row {@reader.row_number}: {reason}" }
}

fn Sheet.find_column(self, name: Str) -> Size? {
  keys = @header.map(heading => words.keys(heading))
  wanted = words.keys(name)
  if keys.count(key => key == wanted) > 1 {
    fail Unusable { message: "more than one column is called \"{name}\"" }
  }

  keys.find(wanted)
}

fn Sheet.column(self, name: Str) -> Size {
  @find_column(name) else fail Unusable {
    message: "no column is called \"{name}\"; the columns are {@header.join(", ")}",
  }
}

// An export may lack a date column, unless the user has named one.
fn Sheet.date_column(self, given: Text?, usual: Str, edit warnings: List<Text>) -> Size? {
  if given is some(name) { return @column(name) }
  found = @find_column(usual)
  if found is none {
    warnings.push(
      "no column is called \"{usual}\", so that date comes from the notes; see --{usual}-column"
    )
  }

  found
}

fn Sheet.cell(self, column: Size?) -> Str { @reader.row[column else return ""] }

fn Sheet.is_blank_beside(self, column: Size) -> Bool {
  every index, cell in @reader.row { index == column or cell.is_blank() }
}

pub data Columns {
  job: Text = "job",
  notes: Text = "notes",
  opened: Text? = none,
  closed: Text? = none,
}

pub fn read_jobs(
  text: Str,
  columns: Columns,
  edit warnings: List<Text>,
  line_breaks: [Marker] = [],
) -> List<Job> {
  var sheet = Sheet(text), jobs = List<Job>(), unused = copy line_breaks
  id = sheet.column(columns.job)
  notes = sheet.column(columns.notes)
  opened = sheet.date_column(columns.opened, "opened", edit warnings)
  closed = sheet.date_column(columns.closed, "closed", edit warnings)
  while sheet.next() {
    unused.retain(marker => not sheet.cell(notes).contains(marker))
    reading = markers.read(sheet.cell(notes), line_breaks)

    // A row with nothing but markers is as blank as one with nothing but real breaks.
    if reading.text.is_blank() and sheet.is_blank_beside(notes) { continue }
    jobs.push(Job {
      row: sheet.reader.row_number,
      id: sheet.cell(id),
      opened: sheet.cell(opened),
      closed: sheet.cell(closed),
      notes: reading.text,
      shifts: reading.shifts,
    })
  }

  for marker in unused {
    warnings.push("--line-break \"{marker}\" is in no notes cell")
  }

  jobs
}

pub fn read_phrases(text: Str) -> Phrases {
  var sheet = Sheet(text), known = Phrases()
  phrase_column = sheet.column("phrase")
  status_column = sheet.column("waiting_on")
  while sheet.next() {
    name = unicode.trim(sheet.cell(status_column))
    status = Status.from_name(name.lower_ascii())
      else fail sheet.refusal("\"{name}\" isn't tenant, office, contractor or closed")
    known.add(Phrase { text: unicode.trim(sheet.cell(phrase_column)), status }) catch refusal {
      fail sheet.refusal(match refusal {
        :no_words => "the phrase has no words"
        :contradicts(earlier) => "\"{earlier.text}\" already means {earlier.status.name}"
      })
    }
  }

  known
}
