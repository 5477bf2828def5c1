// What the info command prints.
import system
import ./archive { Archive }

pub fn of(opened: Archive) -> List<u8> {
  var report = row("text", "coded", "name"), text_total = i128(0), coded_total = 0
  for newsletter in opened.list(_ => true) {
    report += row("{newsletter.text_size}", "{newsletter.coded_size}", newsletter.name)
    text_total += newsletter.text_size
    coded_total += newsletter.coded_size
  }

  split = opened.index.split
  report += row("{text_total}", "{coded_total}", "in all")
  report += "\nvocabulary: {opened.index.token_count} words and separators\n"
  report += "split:      {split} byte values end a code, and {256 - split} continue one\n"
  report += "archive:    {opened.size} bytes\n"
  system.raw_name_bytes(report)
}

fn row(text_size: Str, coded_size: Str, name: Str) -> Text {
  "{text_size.pad_start(10)} {coded_size.pad_start(12)}  {name}\n"
}
