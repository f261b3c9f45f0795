import ./claimant_samples { capped, recipient }
import ./divide { max_credits }

fn recipients_credits(portion: Portion) -> List<Int> {
  if portion.members.is_empty() { return [portion.credits] }
  portion.members.flat_map(member => recipients_credits(member))
}

fn shares(credits: Credits, take members: List<Claimant>) -> List<Int> {
  recipients_credits(apportion(capped(max_credits, members), credits))
}

test "odd credits go to the largest fractions in any group, and a tie to the first" {
  expect shares(2, [recipient(2, 9), capped(9, [recipient(2, 9), recipient(3, 9)])]) == [1, 0, 1]
}

test "a cap that the exact shares fill ends full, though larger fractions lie outside it" {
  thirds = capped(1, [recipient(1, 9), recipient(1, 9), recipient(1, 9)])
  expect shares(4, [thirds, recipient(3, 9), recipient(3, 9)]) == [1, 0, 0, 2, 1]
}

test "that's so even if they only just fill it" {
  thirds = capped(1, [recipient(2, 9), recipient(2, 9), recipient(2, 9)])
  expect shares(2, [thirds, recipient(3, 9), recipient(3, 9)]) == [1, 0, 0, 1, 0]
}

test "an odd credit that would break a cap goes to the next largest fraction" {
  tight = capped(1, [recipient(4, 9), recipient(5, 9)])
  expect shares(2, [tight, recipient(2, 9), recipient(3, 9), recipient(3, 9), recipient(3, 9)])
    == [0, 1, 0, 1, 0, 0]
}

test "the largest amounts are apportioned exactly" {
  half = max_credits / 2
  inside = capped(half - 7, [recipient(half, half)])
  expect shares(max_credits - 9, [inside, recipient(half, half)]) == [half - 7, half - 2]
}
