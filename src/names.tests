import system
import ./command

fn expect_each_can_be_picked(paths: [Text]) {
  names = for_files(paths) else return
  for name in names {
    expect command.parse("1 bps {name}", names) == :ask(:depth_at(1), name)
  }
}

test "every trace can be picked by typing its name" (paths: List<Text>) {
  expect_each_can_be_picked(paths)
}

test "so can one whose file has an odd name" {
  odd = each(" ", "captures/ ", "\t\n", " .csv", " a .csv", "\u{a0}", "a\u{b}", "quit", "5 bps")
  expect for_files([odd, "core.csv"]) is not none
  expect_each_can_be_picked([odd, "core.csv"])
}

expect for_files(["captures/ ", "core.csv"]) == ["unnamed", "core"]

test "files whose names only differ in what can't be shown each get a name" {
  latin_1 = [0xe8, 0xe9].map(byte => system.decode_file_name(concat(["caf", [u8(byte)], ".csv"])))
  paths: List<Text> = each(latin_1, ["a\tb", "a\nb"], ["link", "link "])
  expect for_files(paths) is not none
  expect_each_can_be_picked(paths)
}
