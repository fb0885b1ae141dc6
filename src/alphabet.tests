test "an alphabet keeps its symbols in the order given" {
  expect Alphabet.new("j→a").symbols == ['j', '→', 'a']
}

test "an alphabet can't be empty or repeat a symbol" {
  expect Alphabet.new("") fails :empty
  expect Alphabet.new("abéé") fails :repeated('é')
}

test "the first character from outside the alphabet is found" {
  alphabet = Alphabet.new("aé")
  expect alphabet.first_unknown("éaé") is none
  expect alphabet.first_unknown("aèA") == 'è'
}
