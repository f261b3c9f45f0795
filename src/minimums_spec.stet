// What it means to leave a project out, and for a floor to need one. This is only for claims.
import ./account { Account }
import ./divide { max_credits }
import ./guarantees { most }
import ./rules { Recipient }

pub spec fn has_project(recipient: Recipient, name: Text) -> Bool {
  (recipient.kind is :project(_) and recipient.name == name)
    or any member in recipient.members { has_project(member, name) }
}

// No two projects have the same name. The parser refuses other rules.
pub spec fn has_unique_names(recipient: Recipient) -> Bool {
  (every member in recipient.members { has_unique_names(member) })
    and every i, one in recipient.members {
      every j, other in recipient.members {
        every name: Text {
          i == j or not (has_project(one, name) and has_project(other, name))
        }
      }
    }
}

// A project has this name, award and minimum.
pub spec fn has_figures(
  recipient: Recipient,
  account: Account,
  name: Text,
  award: Int,
  minimum: Int,
) -> Bool {
  claim if result { has_project(recipient, name) }

  if recipient.kind is :project(_) {
    return recipient.name == name and account.award == award and recipient.minimum == minimum
  }

  account.members.size == recipient.members.size and any i, member in recipient.members {
    has_figures(member, account.members[i], name, award, minimum)
  }
}

// The most that the other projects' requests and the caps allow.
pub spec fn most_without(recipient: Recipient, names: [Text]) -> Int {
  claim 0 <= result <= most(recipient)

  wanted = if recipient.kind is :project(request) {
    if names.has(recipient.name) { 0 } else { request }
  } else {
    recipient.members.sum(member => most_without(member, names))
  }

  min(min(wanted, max_credits), recipient.cap else max_credits)
}

// Without these projects, the others could take less of the owner's floor.
pub spec fn floor_needs(owner: Recipient, names: [Text]) -> Bool {
  min(owner.floor, most_without(owner, names)) < min(owner.floor, most(owner))
}

// Some floor at or inside the recipient needs the project.
pub spec fn is_needed(recipient: Recipient, name: Text) -> Bool {
  floor_needs(recipient, [name]) or any member in recipient.members { is_needed(member, name) }
}

pub spec fn is_needed_by(recipient: Recipient, name: Text, owner: Text) -> Bool {
  (recipient.name == owner and floor_needs(recipient, [name]))
    or any member in recipient.members { is_needed_by(member, name, owner) }
}

// The two are the same, except that in `reduced` these projects request nothing.
pub spec fn is_withdrawn(written: Recipient, reduced: Recipient, names: [Text]) -> Bool {
  is_out = written.kind is :project(_) and names.has(written.name)
  (if is_out { reduced.kind is :project(0) } else { reduced.kind == written.kind })
    and reduced.name == written.name
    and reduced.weight == written.weight
    and reduced.minimum == written.minimum
    and reduced.floor == written.floor
    and reduced.cap == written.cap
    and reduced.overflow == written.overflow
    and reduced.members.size == written.members.size
    and every i, member in written.members { is_withdrawn(member, reduced.members[i], names) }
}
