// What the search command prints: the lines that have a match, in the form that grep uses.
import system
import ./archive { Archive, Newsletter }
import ./lines
import ./phrases { Phrase, Query }

// The lines from `start` up to but not including `end`.
type Run { start: Size, end: Size }

pub fn count(packed: Archive, phrase: Phrase) -> Int {
  query = phrase.encode(packed) else return 0
  packed.newsletters.sum(newsletter => query.matches(packed, newsletter.coded).size)
}

// Passes `add` each line that a match touches, and `context` more lines on each side. Returns
// whether there was a match.
pub fn report<E>(packed: Archive, phrase: Phrase, context: Size, add: fn([u8]) fails E) -> Bool {
  query = phrase.encode(packed) else return false
  var has_printed = false, row = List<u8>()
  for newsletter in packed.newsletters {
    runs = matched_lines(packed, newsletter, query)
    name = system.raw_name_bytes(newsletter.name)
    var reader = lines.Reader(packed, newsletter), shown_end = 0
    for i, run in runs {
      start = max(run.start - context, shown_end)
      if context > 0 and has_printed and (i == 0 or start > shown_end) { add("--\n") }
      has_printed = true
      shown_end = run.end + context
      if runs.get(i + 1) is some(next) { shown_end = min(shown_end, next.start) }
      for number in start..shown_end {
        start_row(edit row, name, number, is_match: run.start <= number < run.end)
        if not reader.read_line(number, edit row) { break }
        row.push('\n')
        add(row)
      }
    }
  }

  has_printed
}

fn start_row(edit row: List<u8>, name: [u8], number: Size, is_match: Bool) {
  mark: u8 = if is_match { ':' } else { '-' }
  row.clear()
  row.extend(name)
  row.push(mark)
  row.extend_number(number + 1, 10)
  row.push(mark)
}

// Returns the lines that matches touch, as runs that are in order and apart.
fn matched_lines(packed: Archive, newsletter: Newsletter, query: Query) -> List<Run> {
  text = query.phrase.text[..]
  lines_before_first_word = query.phrase.lead.count(byte => byte == '\n')
  lines_touched = 1 + text[..text.size - 1].count(byte => byte == '\n')

  var runs = List<Run>(), reader = lines.Reader(packed, newsletter)
  for at in query.matches(packed, newsletter.coded) {
    start = reader.skip_to_code(at) - lines_before_first_word
    end = start + lines_touched
    if start < 0 or end > newsletter.text_size { fail archive.Problem.damaged }
    if edit runs.last() is some(last) and start <= last.end {
      last.end = end
    } else {
      runs.push(Run { start, end })
    }
  }

  runs
}
