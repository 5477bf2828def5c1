// Reads newsletters on all cores, and saves them as an archive.
import cli
import cores
import file_changes
import io
import ./archive
import ./names { Name }
import ./packer { Ledger, Packer, Plan }
import ./refusals { Refusal }

// Each core's tally costs memory and has to be merged, so more than this would gain little.
const max_packers = 8

pub fn pack(files: [cli.File], out: Path) {
  claim never uses files except [
    files.read,
    io.save,
    file_changes.save_by_writer,
    file_changes.Writer.add,
    file_changes.Writer.sync,
  ]

  // `io.save` replaces whatever is there by then, so it's kept to devices, where nobody saves.
  claim before io.save(path, _, _) {
    path.display().starts_with("/dev/")
      and last io.stat(path) returned some(stat)
      and stat.kind is not :file
  }

  // Otherwise it only writes where it has seen no file, an empty one or an archive.
  claim before file_changes.save_by_writer(path, _, _) { saw_no_newsletter(path) }

  stored_names = files.map(file => name_for(file))
  if names.find_clash(stored_names) is some(name) {
    fail Refusal { message: "two of the files would both need the name {name}" }
  }

  // Comparing the output with each input is left until that's open, unless something else is wrong.
  old = io.stat(out)
  is_device = old is some(stat) and stat.kind is not :file and is_in_dev(out.display())
  if not is_device and not is_replaceable(out, old) {
    check_not_an_input(out, files)
    fail output_is_not_an_archive()
  }

  packers = count(files, stored_names, old) catch e {
    check_not_an_input(out, files)
    fail e
  }

  plan = Plan(packers)
  if is_device { io.save(out, plan.bytes()) } else { save(plan, out, old) }
}

spec fn saw_no_newsletter(path: Path) -> Bool {
  last io.stat(path) returned found
    and if found is some(stat) { stat.size == 0 or saw_signature(path) } else { true }
}

spec fn saw_signature(path: Path) -> Bool {
  any io.File.read_exact(file, at, _) returned some(start) {
    file.name == path.display() and at == 0 and start == "NEWSPACK\u{0}".bytes
  }
}

fn name_for(file: cli.File) -> Name {
  names.of_path(file.text()) else fail Refusal { message: "{file.text()}: it's a folder" }
}

// This leaves out the folders below /dev that hold plain files, such as /dev/shm.
fn is_in_dev(path: Str) -> Bool {
  name = path.strip_prefix("/dev/") else return false
  not name.trim_prefix("fd/").has('/')
}

// A slip such as `pack -o *.txt` mustn't cost a newsletter, so only an archive is ever replaced.
fn is_replaceable(out: Path, old: io.Stat?) -> Bool {
  stat = old else return true
  if stat.kind is not :file { return false }
  stat.size == 0
    or io.open(out).read_exact(0, archive.signature.size) == archive.signature.bytes.list()
}

fn check_not_an_input(out: Path, inputs: [cli.File]) {
  if inputs.any(input => io.is_same_file(input.path(), out)) { fail output_is_an_input() }
}

fn output_is_not_an_archive() -> Refusal {
  Refusal { message: "the output already exists and isn't an archive, so it was left alone" }
}

fn output_is_an_input() -> Refusal {
  Refusal { message: "the output is also one of the files to pack" }
}

// Hands out the positions of the files in order.
type Queue { next: Size = 0, end: Size }

fn Queue.take_next(edit self) -> Size? {
  if @next >= @end { return none }
  @next += 1
  @next - 1
}

fn Queue.stop(edit self) { @end = @next }

locked port Unread = Queue { take_next, stop }

// How one core's share of the counting ended.
type Share = counted(Packer) | failed(position: Size, error: io.Error)

// If several files can't be read, this fails for the first, whichever core came to it.
fn count(files: [cli.File], stored_names: [Name], output: io.Stat?) -> List<Packer> {
  packer_count = min(min(cores.count(), max_packers), files.size)
  shares = with Unread = Queue { end: files.size } {
    cores.map(List.filled(packer_count, ()), _ => count_share(files, stored_names, output))
  }

  var packers = List<Packer>(), failures = List<(Size, io.Error)>()
  for share in take shares {
    match take share {
      :counted(counting) => packers.push(counting)
      :failed(position, error) => failures.push((position, error))
    }
  }

  if failures.min_by(failure => failure.0) is some((_, error)) { fail error }
  packers
}

fn count_share(files: [cli.File], stored_names: [Name], output: io.Stat?) -> Share {
  var counting = Packer()
  while Unread.take_next() is some(i) {
    text = read_input(files[i], output) catch io.Error(error) {
      Unread.stop()
      return :failed(i, error)
    }

    counting.add(i, stored_names[i], text)
  }

  counting.finish()
  :counted(counting)
}

fn read_input(input: cli.File, output: io.Stat?) -> List<u8> {
  claim if succeeds and output is some(stat) {
    any io.File.stat(_) returned own { not own.is_same_file(stat) }
  }

  file = io.open(input.path())
  if output is some(stat) and file.stat().is_same_file(stat) { fail output_is_an_input() }
  file.read_all()
}

type Saving { writer: file_changes.Writer, ledger: Ledger }

// Pieces are written while later ones are still being made.
fn save(plan: Plan, out: Path, old: io.Stat?) {
  // The last look comes after the slow part, and finds no file, an archive or what was there at
  // the start.
  claim before io.stat(_) { file_changes.Writer.sync returned _ }
  claim if succeeds {
    last io.stat(out) returned found and (found is none or found == old or saw_signature(out))
  }

  file_changes.save_by_writer(out, (edit writer) => {
    saving = cores.fold(
      plan.jobs(),
      :in_order,
      Saving { writer: writer.take(), ledger: plan.ledger() },
      job => plan.make(job),
      (edit saving, take piece) => {
        saving.ledger.add(piece)
        saving.writer.add(piece.bytes)
      },
    )

    writer = take saving.writer
    writer.add(saving.ledger.ending())

    // Someone may have saved a newsletter there meanwhile, so this looks again, after the slow
    // part.
    writer.sync()
    if not is_still_replaceable(out, old) { fail output_is_not_an_archive() }
  })
}

// A file that has been made or emptied since the start is one whose text is on its way.
fn is_still_replaceable(out: Path, old: io.Stat?) -> Bool {
  now = io.stat(out)
  if now?.size == 0 and now != old { return false }
  is_replaceable(out, now)
}
