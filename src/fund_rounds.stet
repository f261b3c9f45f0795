// Sets out a fund's portions as rounds, for the report.
//
// The recipients under a cap that their exact shares fill take part as one, with all their weight.
// That gives everyone else the same exact share. They then have a sharing of their own.
import ./divide { Bid, Credits, Division, divide }
import ./history { Bidder, Purpose, Sharing }
import ./levels { Claimant, Level, can_fill }
import ./portions { Portion }

// `full_cap` names the nearest group above the bidder that ends at its cap.
data Seat { bidder: Bidder, share: Credits, full_cap: Text? }

// Who takes part in a sharing, and the sharings under the caps that it fills.
data Seating { seats: List<Seat> = [], under_caps: List<Sharing> = [] }

pub fn sharings(fund: Str, credits: Credits, top: Claimant, portion: Portion) -> List<Sharing> {
  proved require can_fill(top)

  var seating = Seating {}
  seating.add(fund, top, portion, portion.level, none)
  seating.into_sharings(fund, :emptying_fund, credits)
}

fn Seating.add(
  edit self,
  fund: Str,
  claimant: Claimant,
  portion: Portion,
  level: Level,
  full_cap: Str?,
) {
  proved require can_fill(claimant)

  if claimant.members.is_empty() {
    @seats.push(seat(claimant, portion, full_cap))
    return
  }

  ends_at_cap = claimant.brim is :cap and portion.credits == claimant.room
  nearest_cap: Str? = if ends_at_cap { claimant.name } else { full_cap }
  var inside = Seating {}
  for i, member in claimant.members {
    inside.add(fund, member, portion.members[i], portion.level, nearest_cap)
  }

  if ends_at_cap and claimant.is_full_at(level) {
    @seats.push(seat(claimant, portion, full_cap))
    @under_caps.append(inside.into_sharings(claimant.name, :filling_cap(fund), portion.credits))
  } else {
    @seats.append(inside.seats)
    @under_caps.append(inside.under_caps)
  }
}

fn seat(claimant: Claimant, portion: Portion, full_cap: Str?) -> Seat {
  bid = Bid { weight: claimant.weight, limit: claimant.room }
  bidder = Bidder { name: claimant.name, bid, brim: claimant.brim }
  Seat { bidder, share: portion.credits, full_cap }
}

fn Seating.into_sharings(
  take self,
  sharer: Str,
  take purpose: Purpose,
  credits: Credits,
) -> List<Sharing> {
  bidders = @seats.map(each => each.bidder)
  rounds = divide(credits, bidders.map(bidder => bidder.bid)).rounds
  division = Division { shares: @seats.map(each => each.share), rounds }
  passed_over = find_passed_over(@seats, division)
  var all: List<Sharing> = [Sharing { sharer, purpose, credits, bidders, division, passed_over }]
  all.append(@under_caps)
  all
}

// Whoever was rounded down, though they come before someone who was rounded up.
fn find_passed_over(seats: [Seat], division: Division) -> Map<Size, Text> {
  var passed_over = Map<Size, Text>()
  round = division.rounds.last() else return passed_over
  queue = List
    .filled_by(seats.size, i => i)
    .filter(i => round.weights[i] > 0)
    .sorted_by(i => -round.offer(i).remainder)
  last_winner =
    queue.find_last_where(i => seats[i].share > round.offer(i).whole) else return passed_over
  for i in queue[..last_winner] {
    if seats[i].share == round.offer(i).whole {
      passed_over[i] = seats[i].full_cap else panic("only a full cap makes an odd credit pass on")
    }
  }

  passed_over
}
