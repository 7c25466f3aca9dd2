import ./samples { call, edit_distance, short_calls }

fn index_of(texts: [Text]) -> SimilarCalls {
  var index = SimilarCalls()
  for id, text in texts { index.add(call(text), id) }
  index
}

test "calls that are far apart aren't offered, and none is offered twice" {
  index = index_of(["K1AAB", "DL7XYZ", "K1AB", "K1AAAB", "W2AAB"])
  expect index.candidates(call("K1AAB")) == [0, 2, 3]
  expect index.candidates(call("G4X")).is_empty()
}

test "every call that's one edit away is offered" {
  // With the prefix, the longest calls fill all 16 bytes.
  prefix = each("", "VP2E/W1ABCD/")
  texts = short_calls().map(text => "{prefix}{text}")
  index = index_of(texts)
  for text in texts {
    offered = index.candidates(call(text))
    for id, other in texts { expect offered.has(id) or edit_distance(text, other) > 1 }
  }
}
