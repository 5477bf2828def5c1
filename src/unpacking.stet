// Restores an archive's newsletters to a folder.
import cores
import file_changes
import file_trees
import io
import ./archive { Archive, Listing }
import ./names { Name }
import ./refusals { Refusal }
import ./spelling { Speller }
import ./vocabulary { Vocabulary }

// Each writer keeps up to 200 files open, and a program is often allowed only 1,024.
const max_writers = 4

// With fewer files than this each, more writers would only add syncs.
const min_files_per_writer = 40

pub fn unpack(opened: Archive, into: Path) {
  // None of these can replace a file, or leave the folder.
  claim never uses files except [
    files.read,
    io.Folder.open_or_create,
    io.Folder.lock,
    io.Folder.make_folders,
    io.Folder.save_new,
    io.Folder.sync,
    io.Folder.sync_all,
    file_changes.save_many,
    file_changes.SaveBatch.stage,
  ]
  claim before file_changes.SaveBatch.stage(_, _, _, options, _) { options.overwrite is :nothing }
  claim before io.Folder.open_or_create(path) { path.display() == into.display() }

  all = with_leftovers_last(opened.list(_ => true))
  words = opened.first_tokens(opened.index.token_count)
  folder = io.Folder.open_or_create(into)
  _lock = folder.lock()  // Two runs would otherwise find each other's half-saved files in the way.

  // From the first name that's taken on, they go one at a time, so as to stop at the right one.
  var saved =
    all.find_where(next => is_leftover(next.name) or not is_free(folder, next.name)) else all.size
  _ = save_together(opened, words, all[..saved], folder) catch e {
    // Whatever else was in the way will be found again. A failed disk may not fail twice.
    if e is io.Error { reason: :other | :full, .. } { fail e }
    saved = 0
  }

  for newsletter in all[saved..] {
    restore(folder, newsletter.name, text_of(opened, words, newsletter))
  }
}

// Saving a file clears away the hidden one that a stopped save of it left, whose name is longer. So
// any files of that kind are restored after the rest, one at a time and shortest name first.
fn with_leftovers_last(all: [Listing]) -> List<Listing> {
  all.sorted_by(listing => if is_leftover(listing.name) { listing.name.size } else { 0 })
}

fn is_leftover(name: Name) -> Bool { file_trees.is_unfinished(last_part_of(name)) }

// If the name can't be looked up, saving to it will say why.
fn is_free(folder: io.Folder, name: Name) -> Bool {
  (folder.stat(name) catch _ { return false }) is none
}

// Saves new files in batches that share their syncs.
fn save_together(opened: Archive, words: Vocabulary, newsletters: [Listing], folder: io.Folder) {
  var folders = Set.of([Text("")])
  for newsletter in newsletters {
    parent = parent_of(newsletter.name)
    if not folders.has(parent) {
      folder.make_folders(parent, durable: false)
      for slash in newsletter.name.bytes.find_all_bytes("/") {
        folders.add(newsletter.name[..slash])
      }
    }
  }

  folder.sync_all(folders.keys())
  share = max(newsletters.size.ceil_div(max_writers), min_files_per_writer)
  _ = cores.map(newsletters.chunks(share).list(), part => save_batch(opened, words, part, folder))
}

fn save_batch(opened: Archive, words: Vocabulary, newsletters: [Listing], folder: io.Folder) {
  file_changes.save_many((edit batch) => {
    for siblings in newsletters.chunks_by(newsletter => parent_of(newsletter.name)) {
      match parent_of(siblings[0].name) {
        "" => stage(opened, words, siblings, folder, edit batch)
        parent => stage(opened, words, siblings, folder.subfolder(parent), edit batch)
      }
    }
  })
}

fn stage(
  opened: Archive,
  words: Vocabulary,
  siblings: [Listing],
  parent: io.Folder,
  edit batch: file_changes.SaveBatch,
) {
  options = file_changes.SaveOptions { mode: 0o666, overwrite: :nothing }
  for newsletter in siblings {
    text = text_of(opened, words, newsletter)
    batch.stage(parent, last_part_of(newsletter.name), options, add => add(text))
  }
}

fn text_of(opened: Archive, words: Vocabulary, listing: Listing) -> List<u8> {
  var speller = Speller(opened, words)
  opened.with_newsletter(listing.number, newsletter => speller.text_of(newsletter))
}

// A file that already has this text is accepted, so that an interrupted run can be repeated.
fn restore(folder: io.Folder, name: Name, text: [u8]) {
  // Whatever is in the way may be far too large for memory.
  claim before io.Folder.read(_, _, max_bytes) { max_bytes <= text.size }

  parent = parent_of(name)
  if parent != "" { folder.make_folders(parent) }
  folder.save_new(name, text) catch e {
    if e.reason is not :exists { fail e }
    if not has_text(folder, name, text) {
      fail Refusal { message: "{folder.name_of(name)} has other text, so it was left alone" }
    }

    // The run that saved it may have failed before it was safely on the disk.
    folder.sync(name)
    folder.sync(parent)
  }
}

fn has_text(folder: io.Folder, name: Name, text: [u8]) -> Bool {
  found = folder.read(name, max_bytes: text.size) catch io.Error { reason: :too_large, .. } {
    return false
  }

  found == text
}

fn parent_of(name: Str) -> Str { name[..name.find_last('/') else 0] }
fn last_part_of(name: Str) -> Str { name.cut_last('/').1 else name }
