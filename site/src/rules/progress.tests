// Browsers already hold this text, so it mustn't be changed to suit the code.
const all_seven = `["hold","weakest","tremble","doorstop","handover","drain","finale"]`

test "each trick is saved under the name that it has always had" {
  var progress = Progress([])
  for trick in Trick.all { progress.record(trick) }
  expect json.encode(progress) == all_seven
  expect json.decode<Progress>(all_seven) == progress
}

test "a name from another version is kept, and a second win adds nothing" {
  var progress = json.decode<Progress>(`["encore","drain"]`)
  for trick in [Trick.hold, :drain, :hold] { progress.record(trick) }
  expect json.encode(progress) == `["encore","drain","hold"]`
}
