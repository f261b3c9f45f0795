part of levels

// If the next level still leaves credits over, there's less weight to share them than before.
proof fn someone_else_fills(credits: Int, before: Demand, low: Level, after: Demand, high: Level) {
  require high.credits == credits - before.credits and high.weight == before.weight
  require before.at(low) < credits * low.weight and before.at(low) <= after.at(low)
  claim after.at(high) >= credits * high.weight or after.weight < before.weight

  if after.weight < before.weight { return }
  extra = after.weight - before.weight
  fewer = before.credits - after.credits
  prove fewer * low.weight * high.weight <= extra * low.credits * high.weight
  prove extra * low.credits * high.weight <= extra * high.credits * low.weight
}
