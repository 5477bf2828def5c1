// Turns newsletters into the bytes of an archive. Each core counts some of them with a packer of
// its own. No code can be chosen until they've all been counted, and the packers make one plan.
import parallel
import ./archive
import ./breaks { Break }
import ./coding { Encoder }
import ./index { Index }
import ./merging { TokenId }
import ./names { Name }
import ./newsletters
import ./ranking { Ranking }
import ./tally { Tally }
import ./vocabulary

// Smaller pages are quicker to read one token from, but make a larger index.
const page_size = 64

// A core takes about this much of a plan at a time.
const pages_per_job = 128
const text_per_job = 256 * 1024

pub type Packer { tally: Tally, drafts: List<Draft> }
type Draft { number: Size, name: Name, text_size: Size, ids: tally.Ids }

pub fn Packer.new() -> Packer { Packer { tally: Tally(), drafts: [] } }

// The archive has its newsletters in order of `number`, whichever packer each went to.
pub fn Packer.add(edit self, number: Size, name: Name, text: [u8]) {
  @drafts.push(Draft { number, name, text_size: text.size, ids: @tally.add(text) })
}

// No more can be added after this.
pub fn Packer.finish(edit self) { @tally.finish() }

// Each tally has its own encoder, and each draft comes with the position of its tally.
pub type Plan {
  tallies: List<Tally>,
  by_rank: List<TokenId>,
  encoders: List<Encoder>,
  drafts: List<(Size, Draft)>,
  // This has no parts yet.
  index: Index,
  coded_size: Int,
}
  claim every encoder in @encoders { encoder.split == @index.split }

pub fn Plan.new(take packers: List<Packer>) -> Plan {
  require packers.size > 0

  claim any ranking.of(_, _) returned chosen {
    result.index.split == chosen.split and result.coded_size == chosen.coded_size
  }

  var tallies = List<Tally>(), drafts = List<(Size, Draft)>()
  for packer in take packers {
    for draft in take packer.drafts { drafts.push((tallies.size, draft)) }
    tallies.push(take packer.tally)
  }

  drafts.sort_by_int(((_, draft)) => draft.number)
  merged = merging.merge(tallies)
  Ranking { split, ranks, coded_size } = ranking.of(merged.uses, merged.kinds)
  codes = coding.short_codes(split, ranks.size)
  encoders = parallel.filled_by(tallies.size, owner => {
    Encoder(split, merged.by_id(owner, tallies[owner].size(), ranks), codes)
  })

  var by_rank = List.filled(ranks.size, TokenId { owner: 0, id: 0 }), breaks = List<Break>()
  for i, token in merged.tokens {
    by_rank[ranks[i]] = token
    if merged.kinds[i] is :line_break {
      newlines = tallies[token.owner].spelling(token.id).count(byte => byte == '\n')
      breaks.push(Break { rank: ranks[i], newlines })
    }
  }

  breaks.sort_by_int(each_one => each_one.rank)
  Plan {
    tallies,
    by_rank,
    encoders,
    drafts,
    index: Index(split, ranks.size, page_size, breaks),
    coded_size,
  }
}

// Some parts of the archive that can be made apart from the others.
pub type Job = header | ranks(start: Size, end: Size) | drafts(start: Size, end: Size)

// The archive is the pieces that these make, in order, and then its index.
pub fn Plan.jobs(self) -> List<Job> {
  var jobs: List<Job> = [:header], start: Size = 0, text_size = 0
  for first in 0..@by_rank.size by pages_per_job * page_size {
    jobs.push(:ranks(first, min(first + pages_per_job * page_size, @by_rank.size)))
  }

  for i, (_, draft) in @drafts {
    text_size += draft.text_size
    if text_size >= text_per_job or i + 1 == @drafts.size {
      jobs.push(:drafts(start, i + 1))
      (start, text_size) = (i + 1, 0)
    }
  }

  jobs
}

// Some parts of an archive, and where each ends.
pub type Piece { pub readonly bytes: List<u8> = [], ends: List<Size> = [], coded_size: Int = 0 }

pub fn Plan.make(self, job: Job) -> Piece {
  var piece = Piece {}
  match job {
    :header => {
      piece.bytes.extend(archive.header)
      piece.end_part()
    }
    :ranks(start, end) => for page in @by_rank[start..end].chunks(page_size) {
      @write_page(page, edit piece.bytes)
      piece.end_part()
    }
    :drafts(start, end) => {
      var coded = List<u8>()
      piece.bytes.reserve(text_per_job / 2 - 8192)
      for (owner, draft) in @drafts[start..end] {
        coded.clear()
        @encoders[owner].encode(draft.ids, edit coded)
        piece.coded_size += coded.size
        newsletters.write(draft.name, draft.text_size, coded, @index.breaks, edit piece.bytes)
        piece.end_part()
      }
    }
  }

  piece
}

fn Plan.write_page(self, page: [TokenId], edit out: List<u8>) {
  for token in page { @tallies[token.owner].prefetch(token.id) }
  var spellings = List<u8>(), ends: List<Size> = [0]
  for token in page {
    @tallies[token.owner].spell(token.id, edit spellings)
    ends.push(spellings.size)
  }

  vocabulary.write(List.filled_by(page.size, i => spellings[ends[i]..ends[i + 1]]), edit out)
}

fn Piece.end_part(edit self) { @ends.push(@bytes.size) }

// Keeps track of the pieces that have gone into an archive.
pub type Ledger { index: Index, coded_size_left: Int }

pub fn Plan.ledger(self) -> Ledger { Ledger { index: @index, coded_size_left: @coded_size } }

pub fn Ledger.add(edit self, piece: Piece) {
  var start = 0
  for end in piece.ends {
    @index.add_part(piece.bytes[start..end])
    start = end
  }

  @coded_size_left -= piece.coded_size
}

// Returns the index that ends the archive. Counting the tokens and giving them their codes isn't
// all proved, so this checks that the codes took just the size that the split was chosen for.
pub fn Ledger.ending(self) -> List<u8> {
  if @coded_size_left != 0 { panic("the coded text has the size that was planned") }
  @index.encode()
}

// Returns the whole archive.
pub fn Plan.bytes(self) -> List<u8> {
  var out = List<u8>(), ledger = @ledger()
  for job in @jobs() {
    piece = @make(job)
    ledger.add(piece)
    out.extend(piece.bytes)
  }

  out.append(ledger.ending())
  out
}
