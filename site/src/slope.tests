fn end(piles: Counts, hops: Counts = [0, 0, 0, 0]) -> End { End { piles, hops } }

test "the largest difference wins, and not the largest pile" {
  expect steepest(end([20, 1, 5, 0]), end([19, 4, 3, 0]), 0, :coral)
    == Slope { color: :gold, is_forward: false, drop: 30, has_parcel: true }
}

test "a level link rests" {
  expect steepest(end([3, 0, 7, 1]), end([3, 0, 7, 1]), 0, :gold) is none
}

test "a hint tilts a level link toward the sink, and can level a tilted one" {
  (far, near) = (end([2, 0, 0, 0], hops: [4, 0, 0, 0]), end([2, 0, 0, 0], hops: [3, 0, 0, 0]))
  expect steepest(far, near, 0, :coral) is none
  expect steepest(far, near, 5, :coral)
    == Slope { color: :coral, is_forward: true, drop: 5, has_parcel: true }
  expect steepest(far, End { ..near, piles: [3, 0, 0, 0] }, 10, :coral) is none
}

test "a tie goes to the favorite" (favorite: Color) {
  expect steepest(end([2, 0, 2, 0]), end([0, 2, 0, 2]), 0, favorite)?.color == favorite
}

test "a hint alone can win a link, which then has nothing to carry" {
  (far, near) = (end([0, 1, 0, 0], hops: [2, 0, 0, 0]), end([0, 0, 0, 0], hops: [1, 0, 0, 0]))
  expect steepest(far, near, 20, :gold)
    == Slope { color: :coral, is_forward: true, drop: 20, has_parcel: false }
  expect steepest(far, near, 10, :coral)?.color == :gold
}
