// Merges the tokens of several tallies into one list, in alphabetical order. The alphabet is cut
// into sections, which are sorted on all cores, and are small enough to stay in a core's cache.
import crc
import parallel
import sorted/numbers
import ./ranking { Kind }
import ./tally { Entry, Tally }
import ./tokens

// A token, by its id in one of the tallies.
pub data TokenId { owner: u32, id: u32 }

pub type Merged {
  // These have an item for each distinct token.
  pub readonly tokens: List<TokenId> = [],
  pub readonly uses: List<Size> = [],
  pub readonly kinds: List<Kind> = [],
  // For each tally, its ids in each section.
  members: List<List<List<u32>>>,
  // For each section, where it starts in `tokens`, and how far from there each of its members is.
  places: List<(Size, List<u32>)> = [],
}

// A section has about this many of one tally's tokens, unless that would make too many sections.
const section_size = 2048
const max_sections = 256

pub fn merge(tallies: [Tally]) -> Merged {
  alphabet = Alphabet(tallies.max_by(counted => counted.size()) else panic("there's a tally"))
  members = parallel.map(tallies, counted => alphabet.divide(counted))
  sections = parallel.filled_by(alphabet.section_count, i => merge_section(tallies, members, i))

  var merged = Merged { members }
  total = sections.sum(section => section.tokens.size)
  merged.tokens.reserve(total)
  merged.uses.reserve(total)
  for section in take sections {
    merged.places.push((merged.tokens.size, take section.places))
    merged.tokens.extend(section.tokens)
    merged.uses.extend(section.uses)
    merged.kinds.extend(section.kinds)
  }

  merged
}

// Given a value for each merged token, returns the value for each id of one tally.
pub fn Merged.by_id(self, owner: Size, id_count: Size, values: [u32]) -> List<u32> {
  var found = List.filled(id_count, u32(0))
  for section, (start, places) in @places {
    first = @members[..owner].sum(earlier => earlier[section].size)
    for i, id in @members[owner][section] { found[id] = values[start + places[first + i]] }
  }

  found
}

// If there are several sections, `sections` has the one for each pair of first bytes.
type Alphabet { section_count: Size, sections: List<u8> = [] }

// Chooses the sections by a sample of one tally.
fn Alphabet.new(counted: Tally) -> Alphabet {
  section_count = min(counted.size().ceil_div(section_size), max_sections)
  if section_count == 1 { return Alphabet { section_count } }
  sample_size = 16 * section_count
  var sample =
    List.filled_by(sample_size, i => first_pair(counted.entry(i * counted.size() / sample_size)))
  numbers.sort_ints(edit sample)
  var sections = List<u8>()
  for section in 0..section_count {
    sections.grow_to(sample.get(16 * (section + 1)) else (1 << 16), u8(section))
  }

  Alphabet { section_count, sections }
}

inline fn first_pair(entry: Entry) -> Int { Int(entry.prefix() >> 48) }

// Returns the ids of a tally's tokens in each section.
fn Alphabet.divide(self, counted: Tally) -> List<List<u32>> {
  var ids = List.filled(@section_count, List<u32>())
  for edit section in ids { section.reserve(counted.size() / @section_count * 5 / 4) }
  for id in 0..counted.size() {
    entry = counted.entry(id)
    if entry.uses > 0 {
      ids[if @section_count == 1 { 0 } else { @sections[first_pair(entry)] }].push(u32(id))
    }
  }

  ids
}

type Section { tokens: List<TokenId>, uses: List<Size>, kinds: List<Kind>, places: List<u32> }

type Member { entry: Entry, token: TokenId }

fn merge_section(tallies: [Tally], ids: [List<List<u32>>], number: Size) -> Section {
  var members = List<Member>()
  members.reserve(ids.sum(sections => sections[number].size))
  for owner, counted in tallies {
    owned = ids[owner][number][..]
    for i, id in owned {
      if owned.get(i + 24) is some(later) { counted.prefetch(later) }
      members.push(Member { entry: counted.entry(id), token: TokenId { owner: u32(owner), id } })
    }
  }

  var places = if tallies.size == 1 {
    List.filled_by(members.size, i => u32(i))
  } else {
    drop_repeats(tallies, edit members)
  }

  order = alphabetical_order(tallies, members)
  var sorted_places = List.filled(members.size, u32(0))
  for place, i in order { sorted_places[i] = u32(place) }
  for edit place in places { place = sorted_places[place] }
  Section {
    tokens: order.map(i => members[i].token),
    uses: order.map(i => Size(members[i].entry.uses)),
    kinds: order.map(i => kind_of(tallies, members[i])),
    places,
  }
}

// Keeps the first member for each token, with the uses of them all. Returns where each has gone.
fn drop_repeats(tallies: [Tally], edit members: List<Member>) -> List<u32> {
  bits = u32(members.size).bit_width() + 2
  var slots = List.filled(1 << bits, u32(0)), places = List.filled(members.size, u32(0))
  var kept: Size = 0
  for i in 0..members.size {
    member = members[i]
    var at = home_of(tallies, member, bits)
    while slots[at] != 0 and compare(tallies, members[slots[at] - 1], member) != 0 {
      at = (at + 1) & (slots.size - 1)
    }

    if slots[at] == 0 {
      members[kept] = member
      kept += 1
      slots[at] = u32(kept)
    } else {
      members[slots[at] - 1].entry.uses += member.entry.uses
    }

    places[i] = slots[at] - 1
  }

  members.truncate(kept)
  places
}

// Any number of long tokens may have the same entry, so the rest of their bytes count too.
inline fn home_of(tallies: [Tally], member: Member, bits: tally.SlotBits) -> Size {
  var low = member.entry.low
  if member.entry.is_long() {
    low ^= u64(crc.crc32c(0, tallies[member.token.owner].long_spelling(member.token.id)))
  }

  tally.home_of(low, member.entry.high, bits)
}

// Sorts by as much of each prefix as fits in a number with its position, and then settles the ties.
fn alphabetical_order(tallies: [Tally], members: [Member]) -> List<Int> {
  var lowest = ~u64(0), highest = u64(0)
  for member in members {
    (lowest, highest) = (min(lowest, member.entry.prefix()), max(highest, member.entry.prefix()))
  }

  if members.is_empty() { return [] }
  position_bits = u64(members.size).bit_width()
  mask = (1 << position_bits) - 1
  dropped_bits = max((highest - lowest).bit_width() + position_bits - 63, 0)
  var keys = List.filled_by(members.size, i => {
    (Int((members[i].entry.prefix() - lowest) >> dropped_bits) << position_bits) | i
  })

  numbers.sort_ints(edit keys)
  var start = 0
  for end in 1..=keys.size {
    if end == keys.size or (keys[end] ^ keys[start]) > mask {
      if end - start > 1 {
        keys[start..end].sort_with(
          (a, b) => compare(tallies, members[a & mask], members[b & mask]) < 0
        )
      }

      start = end
    }
  }

  for edit key in keys { key &= mask }
  keys
}

// Returns a number below, at or above 0, as `a` comes before `b`, is the same or comes after it.
inline fn compare(tallies: [Tally], a: Member, b: Member) -> Int {
  if a.entry.low != b.entry.low {
    return if a.entry.prefix() < b.entry.prefix() { -1 } else { 1 }
  }

  if a.entry.high != b.entry.high {
    return if a.entry.high.swap_bytes() < b.entry.high.swap_bytes() { -1 } else { 1 }
  }

  if a.entry.is_long() { compare_long(tallies, a.token, b.token) } else { 0 }
}

fn compare_long(tallies: [Tally], a: TokenId, b: TokenId) -> Int {
  (first, second) = (tallies[a.owner].long_spelling(a.id), tallies[b.owner].long_spelling(b.id))
  Int(first > second) - Int(first < second)
}

inline fn kind_of(tallies: [Tally], member: Member) -> Kind {
  if tokens.is_ascii_word_byte(u8.wrap(member.entry.low)) { return :word }
  spelling = tallies[member.token.owner].spelling(member.token.id)
  ranking.kind_of(spelling, tokens.is_in_word(spelling, 0))
}
