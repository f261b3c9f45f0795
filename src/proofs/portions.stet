part of portions

proof fn lower_bar_gives_more(claimant: Claimant, level: Level, low: Int, high: Int) {
  require low <= high
  claim rounded(claimant, level, high) <= rounded(claimant, level, low)

  prove every member in claimant.members {
    rounded(member, level, high) <= rounded(member, level, low)
  } by {
    lower_bar_gives_more(member, level, low, high)
  }
}

// This is why the caps never leave an odd credit with nowhere to go.
proof fn rounding_brackets_the_share(claimant: Claimant, level: Level) {
  claim is_bracketed(claimant, level)

  if claimant.members.is_empty() { return }
  prove every member in claimant.members { is_bracketed(member, level) } by {
    rounding_brackets_the_share(member, level)
  }

  brackets_add_up(claimant.members, level)
}

proof fn rounding_brackets_the_offer(group: Claimant, level: Level) {
  require not group.members.is_empty()
  claim all_rounded(group.members, level, level.weight) * level.weight
    <= exact_offer(group, level)
    <= all_rounded(group.members, level, 0) * level.weight

  prove every member in group.members { is_bracketed(member, level) } by {
    rounding_brackets_the_share(member, level)
  }

  brackets_add_up(group.members, level)
}

spec fn is_bracketed(claimant: Claimant, level: Level) -> Bool {
  rounded(claimant, level, level.weight) * level.weight
    <= exact_share(claimant, level)
    <= rounded(claimant, level, 0) * level.weight
}

proof fn brackets_add_up(members: [Claimant], level: Level) {
  require every member in members { is_bracketed(member, level) }
  claim all_rounded(members, level, level.weight) * level.weight
    <= members.sum(member => exact_share(member, level))
    <= all_rounded(members, level, 0) * level.weight

  if members.size > 0 { brackets_add_up(members[1..], level) }
}
