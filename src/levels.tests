import ./claimant_samples { capped, recipient }

test "a cap that isn't reached leaves the level alone" {
  top = capped(99, [capped(5, [recipient(4, 9), recipient(6, 9)]), recipient(10, 99)])
  expect top.level_for(6) == Level { credits: 6, weight: 20 }
  expect not top.members[0].is_full_at(top.level_for(9))
  expect top.members[0].is_full_at(top.level_for(10))
}

test "what a full recipient or a full cap can't take raises the level for the others" {
  top = capped(99, [capped(5, [recipient(9, 1), recipient(1, 9)]), recipient(2, 99)])
  expect top.level_for(10) == Level { credits: 9, weight: 3 }
  expect top.level_for(20) == Level { credits: 15, weight: 2 }
}
