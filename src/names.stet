// The names that traces go by at the prompt.
import printf

// Names each file by its stem, as "uplink" for captures/uplink.csv. If two stems are the same, it
// uses the whole paths instead, and numbers them if two would look the same. Returns none if a
// path is there twice.
pub fn for_files(paths: [Text]) -> List<Text>? {
  // Each file gets a name, and no two get the same one.
  claim if result is some(names) {
    names.size == paths.size and names.all_distinct(name => name)
  }

  // A name comes from its own file's path.
  claim if result is some(names) {
    every i, path in paths {
      names[i] == typable(stem(path)) or names[i] == typable(path) or names[i] == numbered(i, path)
    }
  }

  // Different paths are never refused.
  claim if result is none { not paths.all_distinct(path => path) }

  if Set.of(paths).size < paths.size { return none }

  if_distinct(paths.map(path => typable(stem(path))))
    else if_distinct(paths.map(path => typable(path)))
    else List.filled_by(paths.size, i => numbered(i, paths[i]))
}

fn numbered(index: Size, path: Str) -> Text {
  // So no two of these are the same.
  claim value_of_digits(result.bytes.cut(':').0, 10) == index + 1

  "{index + 1}:{typable(path)}"
}

fn stem(path: Str) -> Str {
  file_name = path.cut_last('/').1 else path
  before_extension = file_name.cut_last('.').0
  if before_extension.is_blank() { file_name } else { before_extension }
}

// A name is printed, and is typed on a line whose ends are trimmed. An empty one couldn't be typed,
// since a rate with no name is for every trace.
fn typable(name: Str) -> Text {
  trimmed = name.trim()
  if trimmed.is_empty() { "unnamed" } else { printf.replace_control_chars(trimmed) }
}

fn if_distinct(take names: List<Text>) -> List<Text>? {
  if Set.of(names).size == names.size { names } else { none }
}

expect for_files(["captures/uplink.csv", "a.b.txt", "v1.0/core", ".hidden"])
  == ["uplink", "a.b", "core", ".hidden"]

expect for_files(["mon/link.csv", "tue/link.csv"]) == ["mon/link.csv", "tue/link.csv"]

expect for_files(["mon/link.csv", "tue/link.csv", "core.csv"])
  == ["mon/link.csv", "tue/link.csv", "core.csv"]

expect for_files(["link.csv", "link.csv"]) is none
expect for_files(["link.csv", "core.csv", "link.csv"]) is none
expect for_files(["a\nb .csv"]) == ["a\u{fffd}b"]
expect for_files(["a\tb", "a\nb"]) == ["1:a\u{fffd}b", "2:a\u{fffd}b"]
