test "a steady turnover of codes needs no more nodes" {
  var tree = Tree.new(Alphabet.new("0123456789"))
  for number in 100..1000 {
    tree.add("{number}")
    tree.remove("{number}")
  }

  expect tree.nodes.size == 4
}
