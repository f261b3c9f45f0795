// Puts the history of an allocation into words.
import unicode
import ./divide { Offer, Round }
import ./history { Bidder, Brim, Grant, History, Sharing, Step }
import ./rules { pool_name }

pub fn describe(history: History) -> Text {
  paragraphs = history.grants.map(describe_grant) + history.steps.map(describe_step)
  if paragraphs.is_empty() { "There's nothing to share.\n" } else { paragraphs.join("\n") }
}

fn describe_grant(grant: Grant) -> Text {
  var text = "{pool_name} sets aside {grant.credits.with_commas()} for {grant.fund}\n"
  if grant.credits < grant.budget {
    text += "  {(grant.budget - grant.credits).with_commas()} short"
    text += " of its budget of {grant.budget.with_commas()}, because of too small a pool\n"
  }

  text
}

fn describe_step(step: Step) -> Text {
  match step {
    :sharing(sharing) => describe_sharing(sharing)
    :overflow(sent) => "{sent.from} overflows {sent.credits.with_commas()} into {sent.fund}\n"
  }
}

fn describe_sharing(sharing: Sharing) -> Text {
  if sharing.purpose is :guarantees and sharing.credits == total_limits(sharing) {
    return describe_met_guarantees(sharing)
  }

  var text = "{sharing.sharer} shares {sharing.credits.with_commas()} {purpose_text(sharing)}\n"
  for index, round in sharing.division.rounds {
    text += "  round {index + 1}: {round.credits.with_commas()}"
    text += " over a total weight of {round.total_weight.with_commas()}\n"
    is_last = index + 1 == sharing.division.rounds.size
    text += unicode.format_table(offer_rows(sharing, round, is_last), [])
  }

  left_over = sharing.credits - sharing.division.shares.sum()
  if left_over > 0 { text += "  {left_over.with_commas()} left over\n" }
  text
}

fn total_limits(sharing: Sharing) -> Int { sharing.bidders.sum(bidder => bidder.bid.limit) }

// With enough for everyone, there's no division to show.
fn describe_met_guarantees(sharing: Sharing) -> Text {
  rows = sharing.bidders.filter(bidder => bidder.bid.limit > 0).map(guarantee_row)
  "{sharing.sharer} sets aside {sharing.credits.with_commas()} for guarantees\n"
    + unicode.format_table(rows, [:left, :right])
}

fn guarantee_row(bidder: Bidder) -> List<Text> {
  ["    {bidder.name}", bidder.bid.limit.with_commas()]
}

fn purpose_text(sharing: Sharing) -> Text {
  match sharing.purpose {
    :guarantees => "in proportion to guarantees of {total_limits(sharing).with_commas()}"
    :pouring(:floor(owner)) => "by weight, toward the floor of {owner}"
    :completing_floor(owner, :by_weight) => "by weight, to complete the floor of {owner}"
    :completing_floor(owner, :equally) => "equally, to complete the floor of {owner}"
    :pouring(:fund(name)) => "by weight, from {name}"
    :pouring(:rest_of(sender)) if sender != pool_name => "by weight, from the rest of {sender}"
    :pouring(:rest_of(_) | :rest_of_pool) => "by weight, from the rest of the pool"
    :pouring(:pool) | :emptying_fund => "by weight"
    :filling_cap(fund) => "by the weights in {fund}, to fill its cap"
  }
}

fn offer_rows(sharing: Sharing, round: Round, is_last: Bool) -> List<List<Text>> {
  var rows = List<List<Text>>()
  for i, bidder in sharing.bidders {
    if round.weights[i] == 0 { continue }
    offer = round.offer(i)
    share = sharing.division.shares[i]
    outcome = if round.fills(i, bidder.bid) and brim_text(bidder.brim) is some(brim) {
      "takes {share.with_commas()} and {brim}{freeing(offer, share, round)}"
    } else if is_last and sharing.passed_over.get(i) is some(owner) {
      "takes {share.with_commas()}, rounded down by the cap on {owner}"
    } else if is_last {
      "takes {share.with_commas()}{rounding(offer, share)}"
    } else {
      "has room for more"
    }

    rows.push([
      "    {bidder.name}",
      "weight {bidder.bid.weight.with_commas()}",
      "offered {exact(offer, round)}",
      outcome,
    ])
  }

  rows
}

table brim_text(brim: Brim) -> Text? {
  :guarantee    => "reaches its guarantee"
  :request      => "reaches its request"
  :cap          => "reaches its cap"
  :members_full => "fills up"
  :bottomless   => none
}

fn freeing(offer: Offer, share: Int, round: Round) -> Text {
  freed = Offer { ..offer, whole: offer.whole - share }
  if freed.whole == 0 and freed.remainder == 0 { "" } else { ", freeing {exact(freed, round)}" }
}

fn rounding(offer: Offer, share: Int) -> Str {
  if offer.remainder == 0 {
    ""
  } else if share > offer.whole {
    ", rounded up"
  } else {
    ", rounded down"
  }
}

// A round's fractions all keep the same denominator, so that a reader can see which are largest.
fn exact(offer: Offer, round: Round) -> Text {
  if offer.remainder == 0 { return offer.whole.with_commas() }
  fraction = "{offer.remainder.with_commas()}/{round.total_weight.with_commas()}"
  if offer.whole == 0 { fraction } else { "{offer.whole.with_commas()} {fraction}" }
}
