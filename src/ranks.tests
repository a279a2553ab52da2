import ./runs { run_to_end }

test "ranks are like a Map, with one entry for each root" (changes: List<(u8, Rank)>) {
  var ranks = Ranks.new(), model = Map<NodeId, Rank>()
  for (number, rank) in changes {
    ranks.put(NodeId(number % 8), rank)
    model[NodeId(number % 8)] = rank
  }

  expect ranks.entries.size == model.size
  for number in 0..8 {
    expect ranks.get(NodeId(number)) == model.get(NodeId(number))
  }
}

test "in a grid, a node has a rank for each branch of its address and one more, at most" {
  var text = "end 200\n"
  for n in 0..100 {
    if n % 10 < 9 { text.add("link n{n} n{n + 1}\n") }
    if n < 90 { text.add("link n{n} n{n + 10}\n") }
  }

  for slot in run_to_end(text).ended.nodes {
    some(node) = slot else panic("it's up")
    expect node.tree.ranks.entries.size <= node.tree.position.address.depth() + 1
  }
}
