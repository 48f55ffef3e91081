fn salvaged(text: Str, take known: Progress = Progress {}) -> Progress {
  known.salvage(text)
  known
}

test "sheets that can be read replace the known ones" (known: Progress, saved: Progress) {
  expect salvaged(json.encode(saved), known: known).sheets == saved.sheets
}

test "a save that nothing can be made of changes nothing" (known: Progress) {
  text = each("", "soap", "[]", `{"solved":["hotel-1"]`, `{"sheets":7,"solved":7,"visits":7}`)
  expect salvaged(text, known: known) == known
}

test "damage to the sheets, the solved puzzles or the visits spares the rest" {
  expect salvaged(`{"sheets":7,"solved":["hotel-1",7,"hotel-1","tower-3"],"visits":[[],"hotel-2"]}`)
    == Progress { solved: Set.of(["hotel-1", "tower-3"]), visits: ["hotel-2"] }
  expect json.encode(salvaged(`{"sheets":{"hotel-1":{"notes":[[8,"odd"]]}},"solved":7,"visits":7}`))
    == `{"sheets":{"hotel-1":{"marks":[],"notes":[[8,"odd"]]}},"solved":[],"visits":[]}`
}

test "a sheet that's nested very deep spares the one after it" {
  deep = "[".repeat(20_000) + "]".repeat(20_000)
  text = `{"sheets":{"hotel-1":` + deep + `,"hotel-2":{"marks":[[0,10]]}}}`
  expect salvaged(text).sheets.keys() == ["hotel-2"]
}
