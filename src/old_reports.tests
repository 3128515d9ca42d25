import ./test_helpers/headers

test "a list that can't be read may have takes in it" {
  row = ",,Owl,en,,Hi,a\n"
  expect is_untouched("record-ann.csv", headers.list + row)
  expect not is_untouched("record-ann.csv", headers.list + row + "\"1.wav")
  expect not is_untouched("record-ann.csv", concat([headers.list, row, [0xe9]]))
  expect not is_untouched("record-ann.csv", (headers.list + row).replace(",", ";"))
  expect not is_untouched("notes.csv", headers.list + row)
}

test "only a recording list may have the columns that --audio adds" {
  expect is_untouched("record-ann.csv", each(headers.list, headers.named_list))
  expect is_untouched("new-takes.csv", headers.list)
  expect not is_untouched("new-takes.csv", headers.named_list)
}
