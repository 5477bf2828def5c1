import ./plain
import ./samples { Version }

fn reported(bytes: [u8], phrase: [u8], context: Size) -> List<u8> {
  wanted = Phrase.parse(phrase) else panic("each test's phrase has a word")
  var out = List<u8>()
  packed = archive.of_bytes(bytes)
  found = find(packed, wanted) else return out
  report(packed, found, context, row => out.extend(row))
  expect out.size > 0
  out
}

fn searched(text: Str, phrase: Str, context: Size) -> Text {
  reported(samples.packed([text.bytes.list()]), phrase, context).utf8_lossy()
}

test searched {
  "a b a\nb\nb a", "a", 0               => "0:1:a b a\n0:3:b a\n"
  "a b", "c", 1                         => ""
  "a\nb\nc\nd\ne\na\n", "a", 1          => "0:1:a\n0-2-b\n--\n0-5-e\n0:6:a\n"
  "a\nb\nc\na\n\n", "a", 1              => "0:1:a\n0-2-b\n0-3-c\n0:4:a\n0-5-\n"
  "b\na\nb", "a", 1 << 56               => "0-1-b\n0:2:a\n0-3-b\n"
  "x\nthe old\nmill\ny", "old\nmill", 0 => "0:2:the old\n0:3:mill\n"
  "x\n\na\ny", "\na\n", 0               => "0:2:\n0:3:a\n"
}

// Searches the original texts, and decides about each of their lines in turn.
fn reported_plainly(texts: [List<u8>], phrase: [u8], context: Int) -> List<u8> {
  var out = List<u8>()
  for name, text in texts {
    var touched = Set<Int>()
    for start in plain.matches(text, phrase) {
      for at in start..start + phrase.size { touched.add(text[..at].count(byte => byte == '\n')) }
    }

    var was_shown = false
    for number, line in plain.lines(text) {
      is_shown = touched.any(other => (other - number).abs() <= context)
      if is_shown {
        if context > 0 and not was_shown and out.size > 0 { out.extend("--\n") }
        mark = if touched.has(number) { ":" } else { "-" }
        out.extend(concat(["{name}{mark}{number + 1}{mark}", line, "\n"]))
      }

      was_shown = is_shown
    }
  }

  out
}

type Lines = List<List<plain.Piece>>

test "the report is that of a search of the originals" (
  drafts: (Lines, Lines),
  lead: plain.Piece?,
  tail: plain.Piece?,
  context: u8,
) {
  texts =
    [drafts.0, drafts.1].map(draft => draft.flat_map(line => plain.text_of(line + [:newline])))
  edges =
    [lead, tail].map(edge => if edge is some(piece) { plain.text_of([piece]) } else { List<u8>() })
  phrase = concat([edges[0], "a", edges[1]])
  bytes = samples.packed_as(each(Version.all), texts)
  expect reported(bytes, phrase, Int(context) % 3)
    == reported_plainly(texts, phrase, Int(context) % 3)
  found = find(archive.of_bytes(bytes), Phrase.parse(phrase) else panic("it has a word"))
  expect (found?.count() else 0) == texts.sum(text => plain.matches(text, phrase).size)
}

test "line numbers are right in texts of many blocks" {
  texts = [samples.many_words(900), samples.many_words(500)].list()
  phrase = each("w0", "w499", "w899 w1.", ".\nw400")
  expected = reported_plainly(texts, phrase, 2)
  expect expected.size > 0
    and reported(samples.packed_as(each(Version.all), texts), phrase, 2) == expected
}

test "many lines are reported in order, whichever core unpacks them" {
  texts = List.filled_by(40, n => "a b\nc\nd\ne {n}\n".repeat(n).into_bytes())
  context = each(0, 1)
  expect reported(samples.packed(texts), "a", context) == reported_plainly(texts, "a", context)
}

// A checksum stops accidents, but anyone can work one out for bytes that they've changed.
test "a forged archive can't crash a search or an unpacking" (changes: List<(u16, u8)>) {
  texts = [concat(["a b.\n".repeat(400), "Llanfairpwllgwyngyll a"]), []].list()
  bytes = samples.packed_as(each(Version.all), texts)

  // The ends of the archive have everything but plain codes.
  forged = samples.forged(bytes, changes.first_items(3).map(((distance, byte)) => {
    (Size((Int(distance) % 140 - 90).floor_mod(bytes.size)), byte)
  }))

  packed = archive.of_bytes(forged) catch _ { return }
  for listing in packed.list(_ => true) catch _ { return } {
    _ = samples.text_of(packed, listing.number) catch _ { List<u8>() }
  }

  _ = reported(forged, ".\na b.", 1) catch _ { List<u8>() }
}
