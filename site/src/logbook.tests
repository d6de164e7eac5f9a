test "the quick way of reading a sound logbook gives what reading each entry does" (
  saved: Logbook,
) {
  text = json.encode(saved)
  expect untouched(text) == saved
  expect salvaged(text) == Reading { kept: saved, is_whole: true }
}
