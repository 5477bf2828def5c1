import ./plain
import ./samples { many_words, packed }

test "the archive is the same however many packers share the work" (
  drafts: List<List<plain.Piece>>,
) {
  texts = drafts.map(pieces => plain.text_of(pieces))
  expect packed(texts, each(2, 3)) == packed(texts)
}

test "large vocabularies are merged too" {
  set_time_limit(120s)
  texts = [many_words(10), many_words(70_000), many_words(5000)].list()
  bytes = packed(texts, 3)
  expect bytes == packed(texts)
  expect samples.text_of(archive.of_bytes(bytes), 1) == texts[1]
}
