type Rank = Int where 0 <= it < 8  // With only a few, steps often name the same one.
type Step = add(Rank) | remove(Rank)

test "the least rank is that of a plain list" (steps: List<Step>) {
  var set = RankSet.new(), model = List<Size>()
  for step in steps {
    match step {
      :add(rank) => {
        set.add(rank)
        model.push(rank)
      }
      :remove(rank) => {
        set.remove(rank)
        model.retain(other => other != rank)
      }
    }

    expect set.least() == model.min()
  }
}
