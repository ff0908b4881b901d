fn numbered(count: Int) -> Text { List.filled_by(count, i => "f{i}:{i + 1}").join(",") }

test "fields keep their order, and may reach their limits" {
  expect parse("water:4,pressure:8") == Fields { text: "water:4,pressure:8", cell_sizes: [4, 8] }

  setting = each<Text>("az_09:1,0:1024", "n".repeat(32) + ":8", numbered(64))
  expect parse(setting)?.text == setting
}

test "any other setting is refused" {
  bad_lists: List<Text> = ["", ",", "a:1,", ",a:1", "a:1, b:1", "a:1,b:1,a:1", numbered(65)]
  bad_names: List<Text> = [":1", "A:1", "a-b:1", "é:1", "n".repeat(33) + ":8"]
  bad_sizes: List<Text> = ["a", "a:", "a:0", "a:1025", "a:+1", "a:-1", "a:1:1", "a:1 ", "a:1.0"]
  expect parse(each(bad_lists + bad_names + bad_sizes)) is none
}
