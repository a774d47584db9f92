// Tests of the rule that pasting a note back in changes nothing, mostly on generated cells. How
// each kind of paste is recognized is tested beside the module that does it.
import ../outcomes { entries_of }
import ../samples

type Layout = own_lines | one_line | in_sentence | email | email_with_comma | quoted_email
type Source = Int where 0 <= it <= 2
type Sources = List<Source> where 1 <= it.size <= 4

data Original { when: Text, author: Text, words: Text }

fn Original.line(self) -> Text { "{@when} {@author}: {@words}" }

fn laid_out(layout: Layout, pasted: [Original]) -> Text {
  match layout {
    :own_lines => pasted.map(note => "\n{note.line()}").join("")
    :one_line => "\n" + pasted.map(note => note.line()).join(" ")
    :in_sentence => pasted.map(note => " {note.line()}").join("")
    :email => pasted.map(note => "\nOn {note.when} {note.author} wrote:\n{note.words}").join("")
    :email_with_comma =>
      pasted.map(note => "\nOn {note.when}, {note.author} wrote:\n{note.words}").join("")
    :quoted_email =>
      pasted.map(note => "\nOn {note.when}, {note.author} wrote:\n> {note.words}").join("")
  }
}

test "however unedited notes are pasted, they add no entry and no phrase" (
  layout: Layout,
  sources: Sources,
  has_times: Bool,
  grows_upward: Bool,
) {
  author = each("JS", "Jo Smith")
  said = ["awaiting parts", "no access", "quote received"]
  originals = List.filled_by(3, index => {
    clock = if has_times { " 1{index}:00" } else { "" }
    Original { when: "1{(index + 1) / 2}/03/2026{clock}", author, words: said[index] }
  })

  paste = laid_out(layout, sources.map(source => originals[source]))
  lines = originals.map(note => note.line()) + ["20/03/2026 CD: chased{paste}"]
  job = samples.job(if grows_upward { lines.reversed() } else { lines })
  expect entries_of(job).map(event => "{event.phrase?.text else "-"}").join(", ")
    == "{said.join(", ")}, -"
}

type LastWord = on | see | to | be | until | booked | her | today

test "whatever word comes before it, a paste adds no entry and no phrase" (
  before: LastWord,
  endings: [LastWord; 3],
  source: Source,
  layout: Layout,
  grows_upward: Bool,
) {
  said = ["awaiting parts", "no access", "quote received"]
  originals = List.filled_by(3, index => {
    Original { when: "1{index}/03/2026", author: "JS", words: "{said[index]}, {endings[index]}" }
  })

  // The note that pastes may be pasted in its turn, with words of its own after the first paste.
  host = "20/03/2026 CD: chased {before}{laid_out(layout, [originals[source]])}"
  is_in_sentence = layout == :own_lines and before is :on | :see | :to | :be | :until
  new_words = if is_in_sentence { ". Now job done" } else { "\nNow job done" }
  again = each("\n", " ") + host + if is_in_sentence { new_words } else { "" }
  lines = originals.map(note => note.line()) + [host + new_words, "25/03/2026 EF: paid, see{again}"]
  job = samples.job(if grows_upward { lines.reversed() } else { lines })
  expect entries_of(job).map(event => "{event.phrase?.text else "-"}").join(", ")
    == "{said.join(", ")}, job done, -"
}
