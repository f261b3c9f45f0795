// A record of each step of an allocation, for the report to explain.
import ./divide { Bid, Credits, Division, divide, fair_share, total_room }

// What it means when a bidder reaches its limit.
pub type Brim =
  | guarantee
  | request
  | cap
  | members_full
  | bottomless  // it would overflow any amount, and its limit is just the largest number

pub data Bidder { name: Text, bid: Bid, brim: Brim }

// Where poured credits come from.
pub type Source =
  | floor(owner: Text)
  | pool
  | rest_of(sender: Text)  // what would otherwise take the sender's overflow route
  | fund(name: Text)
  | rest_of_pool  // what's still in the pool after the funds

// The two steps that share what's left of a floor once it has been poured by weight.
pub type Completion =
  | by_weight  // among members with weight, whose room is behind a weight of 0 further in
  | equally    // among members of weight 0

pub type Purpose =
  | guarantees
  | pouring(Source)
  | completing_floor(owner: Text, Completion)
  | emptying_fund
  | filling_cap(fund: Text)

pub data Sharing {
  sharer: Text,
  purpose: Purpose,
  credits: Credits,
  bidders: List<Bidder>,
  division: Division,
  passed_over: Map<Size, Text> = Map(),  // for a bidder, whose cap cost it an odd credit
}

pub data Overflow { from: Text, fund: Text, credits: Credits }

pub type Step = sharing(Sharing) | overflow(Overflow)

// What was set aside for a fund, which is less than its budget if the pool ran out.
pub data Grant { fund: Text, credits: Credits, budget: Credits }

pub type History { pub readonly grants: List<Grant> = [], pub readonly steps: List<Step> = [] }

pub fn History.new() -> History { History {} }

// Divides the credits, records the rounds and returns each bidder's share.
pub fn History.share(
  edit self,
  sharer: Str,
  take purpose: Purpose,
  credits: Credits,
  take bidders: List<Bidder>,
) -> List<Credits> {
  claim result.size == (old bidders).size and result.sum() <= credits
  claim result.sum() == min(credits, total_room((old bidders).map(bidder => bidder.bid)))
  claim every i, share in result {
    share == fair_share(credits, (old bidders).map(bidder => bidder.bid), i)
  }

  claim every i, bidder in old bidders { result[i] <= bidder.bid.limit }
  claim if result.sum() < credits
      or total_room((old bidders).map(bidder => bidder.bid)) <= credits {
    every i, bidder in old bidders { bidder.bid.weight == 0 or result[i] == bidder.bid.limit }
  }

  division = divide(credits, bidders.map(bidder => bidder.bid))
  shares = copy division.shares
  if credits > 0 {
    @steps.push(:sharing(Sharing { sharer, purpose, credits, bidders, division }))
  }

  shares
}

pub fn History.note_sharings(edit self, take sharings: List<Sharing>) {
  for sharing in take sharings { @steps.push(:sharing(sharing)) }
}

pub fn History.note_overflow(edit self, take overflow: Overflow) {
  @steps.push(:overflow(overflow))
}

pub fn History.note_grant(edit self, take grant: Grant) { @grants.push(grant) }
