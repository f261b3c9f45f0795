// Builds claimants for tests.
import ./divide { Credits, Weight }
import ./levels { Claimant }

pub fn recipient(weight: Weight, room: Credits) -> Claimant {
  Claimant { name: "", position: 0, weight, room, brim: :request }
}

pub fn capped(cap: Credits, take members: List<Claimant>) -> Claimant {
  weight = members.sum(member => member.weight)
  room = min(cap, members.sum(member => member.room))
  Claimant { name: "", position: 0, weight, room, brim: :cap, members }
}
