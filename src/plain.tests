// Slow, obvious versions of the rules, for tests to compare with. They call none of the program.
import unicode

pub data Character { start: Int, end: Int, is_in_word: Bool }

pub fn characters(text: [u8]) -> List<Character> {
  var found = List<Character>(), start = 0
  while start < text.size {
    (character, size) = text.decode_char(start) else (Char(text[start]), 1)
    label = unicode.category(character).label
    is_in_word = label.starts_with("L") or label.starts_with("M") or label == "Nd"
    found.push(Character { start, end: start + size, is_in_word })
    start += size
  }

  found
}

// The words and separators, leaving out each single space that's between two words.
pub fn tokens(text: [u8]) -> List<List<u8>> {
  all = characters(text)
  runs = all.chunks_by(character => character.is_in_word)
  var kept = List<List<u8>>()
  for i, run in runs {
    token = text[run[0].start..run[run.size - 1].end]
    if not (token == " ".bytes and 0 < i < runs.size - 1) { kept.push(token.list()) }
  }

  kept
}

// Every offset where the text has the phrase's bytes, and neither end cuts a word or a character.
pub fn matches(text: [u8], phrase: [u8]) -> List<Int> {
  all = characters(text)
  var cuts = Set.of([0, text.size])
  for i in 1..all.size {
    if not (all[i - 1].is_in_word and all[i].is_in_word) { cuts.add(all[i].start) }
  }

  List
    .filled_by(text.size, at => at)
    .filter(at => text[at..].starts_with(phrase) and cuts.has(at) and cuts.has(at + phrase.size))
}

// Each line without its newline. The last needn't have one.
pub fn lines(text: [u8]) -> List<List<u8>> {
  text.split_inclusive('\n').map(line => (line.strip_suffix("\n") else line).list())
}

// Generated text is made of these few pieces, so that words and phrases often repeat. The lone
// bytes aren't valid UTF-8, but can join up into a letter or a dash.
pub type Piece =
  | a
  | mill
  | long_word
  | accented
  | space
  | spaced_word
  | stop
  | newline
  | dash
  | lone_c3
  | lone_e2
  | lone_80
  | lone_94

pub fn text_of(pieces: [Piece]) -> List<u8> {
  var text = List<u8>()
  for piece in pieces {
    match piece {
      :a => text.extend("a")
      :mill => text.extend("Mill")
      :long_word => text.extend("Llanfairpwllgwyngyll")
      :accented => text.extend("é")
      :space => text.extend(" ")
      :spaced_word => text.extend(" a ")
      :stop => text.extend(".")
      :newline => text.extend("\n")
      :dash => text.extend("—")
      :lone_c3 => text.push(0xc3)
      :lone_e2 => text.push(0xe2)
      :lone_80 => text.push(0x80)
      :lone_94 => text.push(0x94)
    }
  }

  text
}
