// What the committee wrote.
import ./divide { Credits, Weight }

pub const pool_name = "pool"

pub type Kind = pool | faculty | group | project(request: Credits)

pub table Kind.keyword(self) -> Str {
  :pool       => "pool"
  :faculty    => "faculty"
  :group      => "group"
  :project(_) => "project"
}

// A project has no members. Everyone else's award is the sum of their members' awards.
pub data Recipient {
  name: Text,
  kind: Kind,
  weight: Weight = 1,
  minimum: Credits = 0,  // only a project has one, and it's no more than the request
  floor: Credits = 0,
  cap: Credits? = none,
  overflow: Text? = none,  // the fund that gets what it can't use of its weighted share
  tags: List<Text> = [],
  members: List<Recipient> = [],
} where kind is not :project(_) or members.is_empty()

// A common pool. None of the recipients in `weights` is inside another of them, and `overflow`
// names a later fund.
pub data Fund { name: Text, budget: Credits, weights: Map<Text, Weight>, overflow: Text? }

// The top of the tree is the pool itself, whose members are those that aren't inside anything else.
pub data Rules { credits: Credits, top: Recipient, funds: List<Fund> }

// What a project asks for, or what all the projects inside a group do.
pub fn Recipient.request(self) -> Credits {
  claim result == asked_for(self)

  if @kind is :project(request) { request } else { @members.sum(member => member.request()) }
}

pub spec fn asked_for(recipient: Recipient) -> Int {
  claim result >= 0

  if recipient.kind is :project(request) {
    request
  } else {
    recipient.members.sum(member => asked_for(member))
  }
}
