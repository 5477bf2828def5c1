// How one newsletter is stored in an archive:
//
//   its name, in UTF-8, after a varint of its size
//   a varint of the size of its text
//   its coded text, after a varint of its size
//   for each whole block of 1,024 coded bytes, a varint of how many lines end there
import cursor
import leb128
import ./archive { Problem }
import ./breaks { Breaks, block_size }
import ./dense { Count }
import ./names { Name }

// `number` is its place in the archive. The rest are still the bytes that it was read from.
pub data Newsletter { number: Size, name: Str, text_size: Size, coded: [u8], line_counts: [u8] }

pub fn write(name: Name, text_size: Size, coded: [u8], breaks: Breaks, edit out: List<u8>) {
  cursor.put_length_prefixed(edit out, name)
  leb128.put(edit out, u64(text_size))
  cursor.put_length_prefixed(edit out, coded)
  counts = breaks.count_by_block(coded) catch _ { panic("the codes were just made") }
  for newlines in counts { leb128.put(edit out, u64(newlines)) }
}

pub fn parse(number: Size, bytes: [u8]) -> Newsletter {
  var input = cursor.new(bytes)
  newsletter = read(number, edit input) catch _ { fail Problem.damaged }
  if not input.is_at_end() { fail Problem.damaged }
  newsletter
}

pub inline fn read(number: Size, edit input: cursor.Cursor) -> Newsletter {
  name = input.length_prefixed().utf8() else fail Problem.damaged
  if not names.stays_below(name) { fail Problem.damaged }

  // The text was once in memory, and a larger size could make a line number overflow.
  text_size = Count.of(input.varint_size()) else fail Problem.damaged
  coded = input.length_prefixed()
  rest = input.rest
  var newlines = 0
  for _ in 0..coded.size / block_size {
    newlines += input.varint_size()
    if newlines > text_size { fail Problem.damaged }
  }

  Newsletter { number, name, text_size, coded, line_counts: rest[..rest.size - input.remaining()] }
}

// Returns the number of newlines before the start of each block.
pub fn Newsletter.line_marks(self) -> List<Size> {
  var marks: List<Size> = [0], at = 0
  while leb128.read(@line_counts, edit at) is some(count) {
    marks.push(marks[marks.size - 1] + Int(count))
  }

  marks
}
