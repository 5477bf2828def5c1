// Turns newsletters into the bytes of an archive.
import ./archive
import ./breaks { Break }
import ./coding
import ./index { Index }
import ./names { Name }
import ./newsletters
import ./ranking { Ranking }
import ./tally { Tally }
import ./vocabulary

// Smaller pages are quicker to read one token from, but make a larger index.
const page_size = 128

// Collects newsletters. No code can be chosen until they've all been counted.
pub type Packer { tally: Tally, drafts: List<Draft> }
type Draft { name: Name, text_size: Size, tokens: tally.Span }

pub fn Packer.new() -> Packer { Packer { tally: Tally(), drafts: [] } }

pub fn Packer.add(edit self, name: Name, text: [u8]) {
  @drafts.push(Draft { name, text_size: text.size, tokens: @tally.add(text) })
}

// Returns the archive's bytes.
pub fn Packer.finish(self) -> List<u8> {
  Ranking { split, ids } = ranking.of(@tally)
  var ranks = List.filled(@tally.size(), u32(0)), line_breaks = List<Break>()
  for rank, id in ids {
    ranks[id] = u32(rank)
    newlines = @tally.spelling(id).count(byte => byte == '\n')
    if newlines > 0 { line_breaks.push(Break { rank, newlines }) }
  }

  var out = concat([archive.header]), made = Index(split, ids.size, page_size, line_breaks)
  made.add_part(out)
  for page in ids.chunks(page_size) {
    start = out.size
    vocabulary.write(page.map(id => @tally.spelling(id)), edit out)
    made.add_part(out[start..])
  }

  encoder = coding.Encoder(split, ranks)
  for draft in @drafts {
    var coded = List<u8>()
    encoder.encode(@tally.ids_in(draft.tokens), edit coded)
    start = out.size
    newsletters.write(draft.name, draft.text_size, coded, made.breaks, edit out)
    made.add_part(out[start..])
  }

  out.append(made.encode())
  out
}
