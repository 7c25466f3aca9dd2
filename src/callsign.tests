import ./samples { call, edit_distance, short_calls }

test "a call is read in either case, and shown in capitals" {
  expect "{call("vp2e/w1Abc")}" == "VP2E/W1ABC"
  expect "{call("ABCDEFGHIJKLMNOP")}" == "ABCDEFGHIJKLMNOP"
}

test "what isn't a call is refused" {
  text = each("", "K1 ABC", "K1ABC-1", "ABCDEFGHIJKLMNOPQ", "K1\0", "ÖK1A")
  expect Call.parse(text) is none
}

test "only zeros may follow the characters" {
  var padded = call("K1ABC").padded
  padded[15] = 'A'
  expect Call.from_padded(padded) is none
}

test "calls sort as their text does" {
  expect call("K1A") < call("K1AB") and call("K1AB") < call("K1B")
}

test "one edit changes, adds or drops a character" {
  expect call("K1ABC").is_one_edit_from(call(each("K1ABD", "K1AB", "EK1ABC", "K11ABC")))
  expect not call("K1ABC").is_one_edit_from(call(each("K1ABC", "K1ACB", "K1A", "K1ABC/P")))
}

test "one edit is an edit distance of 1" {
  texts = short_calls()
  for a in texts {
    for b in texts {
      expect call(a).is_one_edit_from(call(b)) == (edit_distance(a, b) == 1)
    }
  }
}
