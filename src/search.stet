// What the search command prints: the lines that have a match, in the form that grep uses.
import cores
import system
import ./archive { Archive }
import ./lines
import ./newsletters { Newsletter }
import ./phrases { Phrase, Query }
import ./spelling { Speller }
import ./vocabulary { Vocabulary }

// The lines from `start` up to but not including `end`.
type Run { start: Size, end: Size }

// A newsletter that has matches.
type Hit { number: Size, matches: Size, text_size: Size }

// A line of prose has about this many bytes of codes.
const usual_line_size = 20

// The newsletters that have a phrase. There's at least one.
pub type Found { query: Query, hits: List<Hit> }

pub fn Found.count(self) -> Int { @hits.sum(hit => hit.matches) }

// Checks the whole archive as it goes. Returns none if the phrase is nowhere.
pub fn find(packed: Archive, phrase: Phrase) -> Found? {
  common = spelling.common_tokens(packed, 0)
  var looking_up = Speller(packed, common)
  query = phrase.encode(edit looking_up) else {
    packed.check()
    return none
  }

  hits = packed.scan(batch => {
    var speller = Speller(packed, common), found = List<Hit>()
    for newsletter in batch {
      matches = query.matches(edit speller, newsletter.coded).size
      if matches > 0 {
        found.push(Hit { number: newsletter.number, matches, text_size: newsletter.text_size })
      }
    }

    found
  })

  if hits.is_empty() { none } else { Found { query, hits } }
}

// Passes `add` each line that a match touches, and `context` more lines on each side.
pub fn report<E>(packed: Archive, found: Found, context: Size, add: fn([u8]) fails E) {
  Found { query, hits } = found
  lines_shown = hits.sum(hit => hit.lines_shown(context))
  common =
    spelling.common_tokens(packed, Int(min(lines_shown * usual_line_size, i128(packed.size))))
  printing = Printing { packed, common, query, context, first_hit: hits[0].number }

  // A huge newsletter's lines are passed on one by one, and never gathered in memory.
  if lines_shown <= lines_per_job or hits.any(hit => hit.text_size > max_text_per_job) {
    printing.report(hits, add)
    return
  }

  for round in jobs_for(hits, context).chunks(jobs_per_round) {
    outputs = cores.map(round, job => {
      var output = List<u8>()
      printing.report(job, row => output.extend(row))
      output
    })

    for output in outputs { add(output) }
  }
}

// This is a guess, since lines may have several matches, or be shared as context.
fn Hit.lines_shown(self, context: Size) -> i128 {
  i128(@matches) * min(1 + 2 * context, @text_size)
}

// Many lines are unpacked on all cores, and printed after each round of jobs.
const lines_per_job = 500
const max_text_per_job = 2 << 20
const jobs_per_round = 32

fn jobs_for(hits: [Hit], context: Size) -> List<[Hit]> {
  var jobs = List<[Hit]>(), start = 0, line_count = i128(0), text_size = 0
  for i, hit in hits {
    line_count += hit.lines_shown(context)
    text_size += hit.text_size
    if line_count >= lines_per_job or text_size >= max_text_per_job or i + 1 == hits.size {
      jobs.push(hits[start..i + 1])
      (start, line_count, text_size) = (i + 1, 0, 0)
    }
  }

  jobs
}

type Printing {
  packed: read Archive,
  common: read Vocabulary,
  query: read Query,
  context: Size,
  first_hit: Size,
}

fn Printing.report<E>(self, hits: [Hit], add: fn([u8]) fails E) {
  var speller = Speller(@packed, @common)
  for hit in hits {
    if @context > 0 and hit.number != @first_hit { add("--\n") }
    @packed.with_newsletter(hit.number, newsletter => {
      report_one(newsletter, @query, @context, edit speller, add)
    })
  }
}

fn report_one<E>(
  newsletter: Newsletter,
  query: Query,
  context: Size,
  edit speller: Speller,
  add: fn([u8]) fails E,
) {
  runs = matched_lines(newsletter, query, edit speller)
  name = system.raw_name_bytes(newsletter.name)
  var reader = lines.Reader(speller.packed, newsletter), shown_end = 0, row = List<u8>()
  for i, run in runs {
    start = max(run.start - context, shown_end)
    if context > 0 and i > 0 and start > shown_end { add("--\n") }
    shown_end = run.end + context
    if runs.get(i + 1) is some(next) { shown_end = min(shown_end, next.start) }
    for number in start..shown_end {
      start_row(edit row, name, number, is_match: run.start <= number < run.end)
      if not reader.read_line(number, edit speller, edit row) { break }
      row.push('\n')
      add(row)
    }
  }
}

fn start_row(edit row: List<u8>, name: [u8], number: Size, is_match: Bool) {
  mark: u8 = if is_match { ':' } else { '-' }
  row.clear()
  row.extend(name)
  row.push(mark)
  row.extend_number(number + 1, 10)
  row.push(mark)
}

// Returns the lines that matches touch, as runs that are in order and apart.
fn matched_lines(newsletter: Newsletter, query: Query, edit speller: Speller) -> List<Run> {
  text = query.phrase.text[..]
  lines_before_first_word = query.phrase.lead.count(byte => byte == '\n')
  lines_touched = 1 + text[..text.size - 1].count(byte => byte == '\n')

  var runs = List<Run>(), reader = lines.Reader(speller.packed, newsletter)
  for at in query.matches(edit speller, newsletter.coded) {
    start = reader.skip_to_code(at) - lines_before_first_word
    end = start + lines_touched
    if start < 0 or end > newsletter.text_size { fail archive.Problem.damaged }
    if edit runs.last() is some(last) and start <= last.end {
      last.end = end
    } else {
      runs.push(Run { start, end })
    }
  }

  runs
}
