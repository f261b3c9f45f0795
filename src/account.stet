// What each recipient has been awarded so far, and the rules that those awards have to obey.
import ./divide { Credits, max_credits }
import ./history { Source }
import ./rules { Recipient }

pub data Receipt { source: Source, credits: Credits }

// Accounts form a tree of the same shape as the recipients'.
pub data Account {
  award: Credits = 0,
  receipts: List<Receipt> = [],  // only a project has any
  members: List<Account>,
}

// No project is above its request, and nobody is above their cap. A project's award is the sum of
// its receipts, and a group's is all that its members have, wherever they got it.
pub spec fn obeys(recipient: Recipient, account: Account) -> Bool {
  account.members.size == recipient.members.size
    and (if recipient.cap is some(cap) { account.award <= cap })
    and (match recipient.kind {
      :project(request) => account.award <= request
        and account.award == account.receipts.sum(receipt => receipt.credits)
      else => account.award == account.members.sum(member => member.award)
    })
    and every i in 0..recipient.members.size { obeys(recipient.members[i], account.members[i]) }
}

pub spec fn has_no_receipts(account: Account) -> Bool {
  account.receipts.is_empty() and every member in account.members { has_no_receipts(member) }
}

pub fn Account.new(recipient: Recipient) -> Account {
  claim obeys(recipient, result) and result.award == 0 and has_no_receipts(result)

  var members = List<Account>()
  for member in recipient.members { members.push(Account.new(member)) }

  Account { members }
}

// How much more the recipient's own request and cap allow.
pub fn headroom(recipient: Recipient, account: Account) -> Credits {
  request = if recipient.kind is :project(credits) { credits } else { max_credits }
  min(request, recipient.cap else max_credits) - account.award
}
