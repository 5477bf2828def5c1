test of_path {
  "1947/may.txt"    => "1947/may.txt"
  "./1947//may.txt" => "1947/may.txt"
  "/news/may.txt"   => "news/may.txt"
  "a/../../b/..may" => "b/..may"
  "1947/.."         => none
  "/"               => none
}

test "a name that could lead out of a folder isn't one" {
  expect Name.of(each("", "/etc/passwd", "../x", "a/../../x", "a//b", "./a", "a/", "a\u{0}"))
    is none
}

test "names clash if they're the same, or one is the other's folder" {
  expect find_clash(["a/x", "b/x", "ab", "x"]) is none
  expect find_clash(["a", "b", "a"]) == "a"
  expect find_clash(["a/b/c", "a/b"]) == "a/b"
}
