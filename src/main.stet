// newspack packs newsletters into one small archive, and searches them there.
import cli
import io
import system
import ./archive { Archive }
import ./packing
import ./phrases { Phrase }
import ./refusals { Refusal }
import ./search
import ./spelling { Speller }
import ./summary
import ./unpacking

// No command prints or unpacks anything until a scan has checked all of the one archive that it
// opens.
claim before io.with_stdout(_) { Archive.scan returned _ }
claim before io.Folder.open_or_create(_) { Archive.scan returned _ }
claim before archive.open(_) { not archive.open called }
claim never uses archive.of_bytes except [archive.open]

// There's no other way to print or to change a file. These two have their own claims.
claim never uses Stdout except [io.with_stdout, cli.read, cli.report]
claim never uses files except [files.read, packing.pack, unpacking.unpack]

// These are the codes that grep uses.
const not_found_code = 1
const failure_code = 2

// Packs newsletters into one small archive, and searches them without unpacking it.
type Command =
  | pack(files: Files, Pack)  // pack text files into an archive
  | search(archive: cli.File, phrase: Text, Search)  // print the lines that have a phrase
  | unpack(archive: cli.File, Unpack)  // restore every newsletter to a folder
  | show(archive: cli.File, name: Text)  // print one newsletter
  | info(archive: cli.File)  // list the newsletters, and say how they're coded

type Files = List<cli.File> where it.size > 0

data Pack {
  out: cli.File,  // the archive to write
}

data Search {
  context: Size = 0,  // also print this many lines on each side
  count: Bool,        // only print how many matches there are
}

data Unpack {
  into: cli.File,  // the folder to restore them to
}

Command is cli.Cli
Pack is cli.Cli { out as "-o --out ARCHIVE" }
Search is cli.Cli { context as "-C --context LINES", count as "-c --count" }
Unpack is cli.Cli { into as "--into FOLDER" }

// Returns whether there was a match.
fn print_matches(opened: Archive, text: Str, options: Search) -> Bool {
  phrase = Phrase.parse(system.raw_name_bytes(text)) else {
    opened.check()
    fail Refusal { message: "the phrase needs at least one letter or digit" }
  }

  found = search.find(opened, phrase)
  io.with_stdout(add => {
    if options.count {
      add("{found?.count() else 0}\n")
    } else if found is some(matches) {
      search.report(opened, matches, options.context, add)
    }
  })

  found is not none
}

fn show(opened: Archive, name: Str) {
  [listing, ..] = opened.list(other => other == name)
    else fail Refusal { message: "the archive has no newsletter named {name}" }
  common = spelling.common_tokens(opened, listing.coded_size)
  var speller = Speller(opened, common)
  text = opened.with_newsletter(listing.number, newsletter => speller.text_of(newsletter))
  io.with_stdout(add => add(text))
}

fn run(command: Command) -> u8 {
  match command {
    :pack(files, options) => packing.pack(files, options.out.path())
    :search(file, phrase, options) => {
      if not print_matches(archive.open(file.path()), phrase, options) { return not_found_code }
    }
    :unpack(file, options) => unpacking.unpack(archive.open(file.path()), options.into.path())
    :show(file, name) => show(archive.open(file.path()), name)
    :info(file) => {
      text = summary.of(archive.open(file.path()))
      io.with_stdout(add => add(text))
    }
  }

  0
}

fn main() -> u8 {
  command = cli.read<Command>("newspack") catch e { return cli.report(e) }
  run(command) catch failure {
    message = match failure {
      Refusal(refusal) => refusal.message
      archive.Problem(problem) => "can't use the archive: {problem.message}"
      io.Error(error) => "{error.unquoted()}"
    }

    io.report(failure_code, "newspack: {system.unquoted_line(message)}")
  }
}
