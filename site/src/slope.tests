fn end(piles: Counts, hops: Counts = [0, 0, 0, 0]) -> End { End { piles, hops } }

test "the largest difference wins, and not the largest pile" (luck: Luck) {
  expect steepest(end([20, 1, 5, 0]), end([19, 4, 3, 0]), 0, luck)
    == Slope { color: :gold, is_forward: false, drop: 30, has_parcel: true }
}

test "a level link rests" (luck: Luck) {
  expect steepest(end([3, 0, 7, 1]), end([3, 0, 7, 1]), 0, luck) is none
}

test "a hint tilts a level link toward the sink, and can level a tilted one" (luck: Luck) {
  (far, near) = (end([2, 0, 0, 0], hops: [4, 0, 0, 0]), end([2, 0, 0, 0], hops: [3, 0, 0, 0]))
  expect steepest(far, near, 0, luck) is none
  expect steepest(far, near, 5, luck)
    == Slope { color: :coral, is_forward: true, drop: 5, has_parcel: true }
  expect steepest(far, End { ..near, piles: [3, 0, 0, 0] }, 10, luck) is none
}

test "each of four tied colors wins on a quarter of the die's faces" (color: Color) {
  winners = List.filled_by(12, luck => steepest(end([2, 0, 2, 0]), end([0, 2, 0, 2]), 0, luck))
  expect winners.count(winner => winner?.color == color) == 3
}

test "a hint alone can win a link, which then has nothing to carry" (luck: Luck) {
  (far, near) = (end([0, 1, 0, 0], hops: [2, 0, 0, 0]), end([0, 0, 0, 0], hops: [1, 0, 0, 0]))
  expect steepest(far, near, 20, luck)
    == Slope { color: :coral, is_forward: true, drop: 20, has_parcel: false }
  expect steepest(far, near, 10, luck)?.color == :gold
}
