// A first guess at a cell's originals, from nothing but which runs of its words are repeated.
import ../spans { Offset }
import ./wording { WordIndex, Wording }

// Cuts the cell's words wherever a pattern matches. Returns each run's first word, and its keys.
fn runs_in(text: Wording) -> List<(WordIndex, Text)> {
  var runs = List<(WordIndex, Text)>()
  for index, word in text.words {
    if index == 0 or text.match_starts.has(word.start) { runs.push((index, "")) }
    runs[runs.size - 1].1.add("{word.key} ")
  }

  runs
}

// Guesses which lines start a note that has been pasted, and is itself beneath a paste. Two runs
// that are repeated together are likelier to be one note with a date in it.
pub fn likely_originals_beneath_pastes(text: Wording) -> Set<Offset> {
  runs = runs_in(text)
  var alone = Map<Text, Int>(), together = Map<(Text, Text), Int>(), starts = Set<Offset>()
  for index, (_, run) in runs {
    alone.increment(run)
    if index > 0 { together.increment((runs[index - 1].1, run)) }
  }

  for index in 1..runs.size {
    ((_, above), (first, run)) = (runs[index - 1], runs[index])
    if run == above or (alone[above] > 1 and alone[run] > 1 and together[(above, run)] == 1) {
      starts.add(text.line_after(first - 1) else continue)
    }
  }

  starts
}
