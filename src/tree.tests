test "a steady turnover of codes needs no more nodes" {
  var tree = Tree.new(Alphabet.new("0123456789"))
  for number in 100..1000 {
    tree.add("{number}")
    tree.remove("{number}")
  }

  expect tree.nodes.size == 4
}

test "a block's index goes when the block is emptied" {
  var tree = Tree.new(Alphabet.new("0123456789"))
  tree.add("200")
  for prefix in ["2", "20", "3"] { tree.index_block(prefix) }
  expect tree.indexes.size == 3
  tree.remove("200")
  expect tree.indexes.keys() == [root]
}
