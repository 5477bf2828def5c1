// These tests run the real main on a simulated machine.
import server/scenarios {
  CommandResult, check_all_or_nothing, check_concurrent, read_file, read_file_bytes, run_command,
  write_file, power_loss, remove_file, main_host,
}
import sim
import ./samples

const may = "Village News\n\nThe old mill is for sale.\nMr. Smith's  bid was £500.\n"
const june = "The millpond froze.\r\nNobody bought the old mill"

// Runs a test's commands on a machine that has two newsletters, and an archive of them.
fn with_archive_of_two(scene: fn()) {
  scenarios.run(main, autostart: false, files: [("1947/may.txt", may), ("june.txt", june)], () => {
    expect run_command("pack 1947/may.txt june.txt -o news.pack") == CommandResult {}
    scene()
  })
}

fn refused(message: Str) -> CommandResult {
  CommandResult { exit_code: 2, stderr: "newspack: {message}\n" }
}

test "unpacking restores each newsletter under its name, and can be repeated" with scenarios {
  with_archive_of_two(() => {
    for _ in 0..2 {
      expect run_command("unpack news.pack --into out") == CommandResult {}
      expect read_file("out/1947/may.txt") == may and read_file("out/june.txt") == june
    }
  })
}

test "unpacking doesn't overwrite a newsletter" with scenarios {
  with_archive_of_two(() => {
    write_file("june.txt", "corrected")
    expect run_command("unpack news.pack --into .")
      == refused("june.txt has other text, so it was left alone")
    expect read_file("june.txt") == "corrected"
  })
}

test "unpacking stops at a file with other text, and keeps those before it" with scenarios {
  files = List.filled_by(100, n => ("{n / 30}/{n}.txt", "issue {n}"))
  scenarios.run(main, autostart: false, () => {
    for (name, text) in files { write_file(name, text) }
    expect run_command("pack {files.map(file => file.0).join(" ")} -o all.pack") == CommandResult {}
    write_file("out/3/95.txt", "corrected")
    expect run_command("unpack all.pack --into out")
      == refused("out/3/95.txt has other text, so it was left alone")
    for (name, text) in files[..95] { expect read_file("out/{name}") == text }
    expect read_file("out/3/95.txt") == "corrected" and read_file("out/3/96.txt") is none
  })
}

test "unpacking stops at a file that's in place of a folder, and keeps those before it"
    with scenarios {
  with_archive_of_two(() => {
    expect run_command("pack june.txt 1947/may.txt -o both.pack") == CommandResult {}
    write_file("out/1947", "in the way")
    expect run_command("unpack both.pack --into out").exit_code == 2
    expect read_file("out/june.txt") == june and read_file("out/1947") == "in the way"
  })
}

test "packing replaces an archive, but not a newsletter or an input" with scenarios {
  with_archive_of_two(() => {
    expect run_command("pack -o june.txt 1947/may.txt")
      == refused("the output already exists and isn't an archive, so it was left alone")
    expect read_file("june.txt") == june
    expect run_command("pack june.txt news.pack -o news.pack")
      == refused("the output is also one of the files to pack")
    expect run_command("pack july.txt june.txt -o june.txt")
      == refused("the output is also one of the files to pack")

    expect run_command("pack june.txt -o news.pack") == CommandResult {}
    expect run_command("unpack news.pack --into out") == CommandResult {}
    expect read_file("out/1947/may.txt") is none and read_file("out/june.txt") == june
  })
}

test "packing doesn't replace a text that starts like an archive, or an empty input"
    with scenarios {
  with_archive_of_two(() => {
    write_file("notice.txt", "NEWSPACK IS HERE")
    write_file("empty.txt", "")
    expect run_command("pack june.txt -o notice.txt").exit_code == 2
    expect run_command("pack empty.txt -o empty.txt").exit_code == 2
    expect read_file("notice.txt") == "NEWSPACK IS HERE" and read_file("empty.txt") == ""
  })
}

test "files that can't be packed are refused, and no archive is written" with scenarios {
  with_archive_of_two(() => {
    expect run_command("pack june.txt ./june.txt -o new")
      == refused("two of the files would both need the name june.txt")
    expect run_command("pack june.txt july.txt -o new")
      == refused("july.txt: no such file or folder")
    expect run_command("pack july.txt june.txt august.txt -o new")
      == refused("july.txt: no such file or folder")
    expect run_command("pack . -o new") == refused(".: it's a folder")
    expect run_command("pack -o new").exit_code == 2
    expect read_file_bytes("new") is none
  })
}

test "a damaged archive is refused before anything is unpacked" with scenarios {
  with_archive_of_two(() => {
    bytes = read_file_bytes("news.pack") else panic("it was just packed")
    write_file("cut.pack", bytes[..bytes.size - 1])
    expect run_command("unpack cut.pack --into out")
      == refused("can't use the archive: it's damaged or incomplete")
    expect run_command("unpack june.txt --into out")
      == refused("can't use the archive: it isn't an archive of newsletters")
    expect read_file("out/1947/may.txt") is none
  })
}

test "every command refuses an archive that's damaged in a part that it has no use for"
    with scenarios {
  with_archive_of_two(() => {
    var bytes = read_file_bytes("news.pack") else panic("it was just packed")
    bytes[bytes.find_bytes("june.txt") else panic("its name is there")] = 'J'
    write_file("bad.pack", bytes)
    for arguments in [
      "search bad.pack Smith",
      "search bad.pack -c Smith",
      "search bad.pack nowhere",
      "search bad.pack ...",
      "show bad.pack 1947/may.txt",
      "info bad.pack",
      "unpack bad.pack --into out",
    ] {
      expect run_command(arguments) == refused("can't use the archive: it's damaged or incomplete")
    }
  })
}

test "an archive that the first version packed can still be used" with scenarios {
  with_archive_of_two(() => {
    write_file("old.pack", samples.packed_as_first_version([may.bytes.list(), june.bytes.list()]))
    expect run_command("search old.pack 'Mr. Smith'").stdout == "0:4:Mr. Smith's  bid was £500.\n"
    expect run_command("show old.pack 1") == CommandResult { stdout: june }
    expect run_command("unpack old.pack --into out") == CommandResult {}
    expect read_file("out/0") == may and read_file("out/1") == june
  })
}

test "search prints the lines that have the phrase, or counts its matches" with scenarios {
  with_archive_of_two(() => {
    expect run_command("search news.pack 'old mill'") == CommandResult {
      stdout: "1947/may.txt:3:The old mill is for sale.\njune.txt:2:Nobody bought the old mill\n",
    }

    expect run_command("search news.pack -C 1 froze") == CommandResult {
      stdout: "june.txt:1:The millpond froze.\r\njune.txt-2-Nobody bought the old mill\n",
    }

    expect run_command("search news.pack --count mill") == CommandResult { stdout: "2\n" }
  })
}

test "search exits with 1 if it finds nothing, and with 2 if it can't look" with scenarios {
  with_archive_of_two(() => {
    expect run_command("search news.pack pond") == CommandResult { exit_code: 1 }
    expect run_command("search news.pack -c 'mill old'")
      == CommandResult { exit_code: 1, stdout: "0\n" }
    expect run_command("search news.pack '...'")
      == refused("the phrase needs at least one letter or digit")
    expect run_command("search gone.pack mill") == refused("gone.pack: no such file or folder")
    expect run_command("search news.pack --context=-1 mill").exit_code == 2
  })
}

test "show prints one newsletter" with scenarios {
  with_archive_of_two(() => {
    expect run_command("show news.pack june.txt") == CommandResult { stdout: june }
    expect run_command("show news.pack may.txt")
      == refused("the archive has no newsletter named may.txt")
  })
}

test "info lists the newsletters, and says how they're coded" with scenarios {
  with_archive_of_two(() => {
    expected = """
            text        coded  name
              68           21  1947/may.txt
              47            9  june.txt
             115           30  in all

      vocabulary: 26 words and separators
      split:      26 byte values end a code, and 230 continue one
      archive:    242 bytes

      """
    expect run_command("info news.pack") == CommandResult { stdout: expected }
  })
}

test "whatever fails, the archive is the old one or the new one" with scenarios {
  with_archive_of_two(() => check_all_or_nothing("pack june.txt -o news.pack"))
}

test "whatever fails, a newsletter is unpacked whole or not at all" with scenarios {
  with_archive_of_two(() => {
    expect run_command("pack june.txt -o one.pack") == CommandResult {}
    check_all_or_nothing("unpack one.pack --into out")
  })
}

// That's enough for two writers, and for one of them and the folders to sync the whole disk.
const issues: List<(Text, Text)> = List.filled_by(44, n => ("{n * 3 / 4}/a/{n}.txt", "issue {n}"))

fn with_archive_of_issues(scene: fn()) {
  scenarios.run(main, autostart: false, () => {
    for (name, text) in issues { write_file(name, text) }
    expect run_command("pack {issues.map(issue => issue.0).join(" ")} -o all.pack")
      == CommandResult {}
    power_loss()
    scene()
  })
}

fn are_all_unpacked() -> Bool {
  issues.all(((name, text)) => read_file("out/{name}") == text)
}

test "whatever fails while several writers unpack, no file is wrong and a second run finishes"
    with scenarios {
  set_time_limit(300s)
  is_power_cut_first = each(false, true)
  with_archive_of_issues(() => {
    first_run = simulate(() => run_command("unpack all.pack --into out"))
    if is_power_cut_first { power_loss() }
    if first_run.exit_code == 0 { expect are_all_unpacked() }
    for (name, text) in issues { expect (read_file("out/{name}") else text) == text }

    expect run_command("unpack all.pack --into out") == CommandResult {}
    power_loss()
    expect are_all_unpacked()
  })
}

test "a newsletter that's saved while they're being unpacked isn't overwritten" with scenarios {
  with_archive_of_two(() => {
    operation = each(1..=80)
    write_file("out/other.txt", "")
    (_, saved) = sim.pause_at_file_operation(
      operation,
      1m,
      () => run_command("unpack news.pack --into out"),
      _ => write_file("out/june.txt", "corrected"),
    )
    if operation == 80 { expect saved is none }
    expect read_file("out/june.txt") == if saved is none { june } else { "corrected" }
  })
}

// Packs the files in this order, and expects them all back from an unpack and from a second one.
fn expect_round_trip(files: [(Text, Text)]) {
  for (name, text) in files { write_file(name, text) }
  expect run_command("pack {files.map(file => file.0).join(" ")} -o all.pack") == CommandResult {}
  for _ in 0..2 {
    expect run_command("unpack all.pack --into again") == CommandResult {}
    for (name, text) in files { expect read_file("again/{name}") == text }
  }
}

// Returns each name that the command has in out/ at any moment.
fn names_used_by(command: Str) -> List<Text> {
  var names = Set<Text>()
  for operation in 1..=80 {
    (_, seen) = sim.pause_at_file_operation(
      operation,
      1m,
      () => run_command(command),
      _ => {
        var paths = List<Text>()
        main_host().edit_disk(disk => { paths = disk.files.keys() })
        paths.filter(path => path.starts_with("out/"))
      },
    )

    names.extend(seen else break)
    for name in names { remove_file(name) }
  }

  names.keys()
}

test "files come back even if they have the names that the program uses while it saves"
    with scenarios {
  with_archive_of_two(() => {
    first_names = names_used_by("unpack news.pack --into out")
    expect first_names.size > 2

    // Saving under those names takes further ones.
    for name in first_names { write_file(name, "") }
    expect run_command("pack {first_names.join(" ")} -o next.pack") == CommandResult {}
    for name in first_names { remove_file(name) }
    var names = names_used_by("unpack next.pack --into .").sorted()
    expect names.size > first_names.size
    if each(false, true) { names.reverse() }
    expect_round_trip(names.map(name => (name, "text of {name}")))
  })
}

type OldOutput = nothing | empty_file | archive | folder

// No system can rename a file only if what it replaces is unchanged, so a gap is left between the
// last look and the rename. By then the whole archive has been written under a hidden name.
test "a newsletter that's saved under the output's name while it's being packed isn't overwritten"
    with scenarios {
  with_archive_of_two(() => {
    expected = read_file_bytes("news.pack") else panic("it was just packed")
    remove_file("news.pack")
    old_output = each(OldOutput.all)
    match old_output {
      :nothing => {}
      :empty_file => write_file("news.pack", "")
      :archive => expect run_command("pack june.txt -o news.pack") == CommandResult {}
      :folder => main_host().edit_disk(disk => { disk.folders["news.pack"] = true })
    }

    // A save may have got no further than emptying the file.
    text = each("Fete", "")
    operation = each(1..=40)
    (packed, was_written) = sim.pause_at_file_operation(
      operation,
      1m,
      () => run_command("pack 1947/may.txt june.txt -o news.pack"),
      _ => {
        var is_written = false
        main_host().edit_disk(disk => {
          is_written = disk.files.values().has(expected)
          _ = disk.folders.swap_remove("news.pack")
        })

        write_file("news.pack", text)
        is_written
      },
    )

    if operation == 40 { expect was_written is none }

    // An empty file that's there by pack's first look is one that it was asked to replace.
    is_asked_for = text == "" and (operation == 1 or old_output is :empty_file)
    if was_written == false and not is_asked_for {
      expect read_file("news.pack") == text
      expect packed
        == refused("the output already exists and isn't an archive, so it was left alone")
    }
  })
}

test "a newsletter that takes the place of a folder while it's being packed isn't overwritten"
    with scenarios {
  with_archive_of_two(() => {
    main_host().edit_disk(disk => { disk.folders["fete"] = true })
    (packed, _) = sim.pause_at_file_operation(
      2,
      1m,
      () => run_command("pack june.txt -o fete"),
      _ => {
        main_host().edit_disk(disk => { _ = disk.folders.swap_remove("fete") })
        write_file("fete", "Fete")
      },
    )

    expect read_file("fete") == "Fete" and packed.exit_code == 2
  })
}

// An editor or a shell's `>` makes the file first, and may write the text much later.
test "a newsletter that's been opened but not yet written isn't overwritten" with scenarios {
  with_archive_of_two(() => {
    (packed, _) = sim.pause_at_file_operation(
      2,
      1m,
      () => run_command("pack june.txt -o fete"),
      _ => write_file("fete", ""),
    )

    expect read_file("fete") == "" and packed.exit_code == 2
  })
}

table Concurrent | arguments: Str {
  pack_may       | "pack 1947/may.txt -o news.pack"
  pack_june      | "pack june.txt -o news.pack"
  search         | "search news.pack mill"
  unpack         | "unpack news.pack --into out"
}

test "two commands at once act as if one ran after the other" with scenarios {
  (first, second) = (each(Concurrent.all), each(Concurrent.all))
  with_archive_of_two(() => check_concurrent(first.arguments, second.arguments))
}
