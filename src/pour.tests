import ./allocate { allocate }
import ./helpers { report_on }
import ./model { random_term }
import ./parse { parse }

test "the pool shares its rest once more before it overflows" {
  text = `
    pool 100 overflow reserve
    group lab cap 40 {
      project a request 5 overflow reserve
      project b request 99
    }
    fund reserve
    `
  expect report_on(text) == """
    Awards
    ======
    recipient    request  floor  cap  award  held back by
    group lab        104      -   40     40
      project a        5      -    -      5  nothing
      project b       99      -    -     35  the cap of 40 on lab

    40 awarded + 60 unspent = 100 in the pool
    60 of the unspent credits stayed in reserve

    Rounds
    ======
    pool shares 100 by weight
      round 1: 100 over a total weight of 1
        lab  weight 1  offered 100  takes 40 and reaches its cap, freeing 60
      60 left over

    lab shares 40 by weight
      round 1: 40 over a total weight of 2
        a  weight 1  offered 20  takes 20
        b  weight 1  offered 20  takes 20

    a overflows 15 into reserve

    pool shares 60 by weight, from the rest of the pool
      round 1: 60 over a total weight of 1
        lab  weight 1  offered 60  takes 15 and reaches its cap, freeing 45
      45 left over

    lab shares 15 by weight, from the rest of the pool
      round 1: 15 over a total weight of 1
        b  weight 1  offered 15  takes 15

    pool overflows 45 into reserve

    Sources
    =======
    project a gets 5
      5  from pool > lab > a
    project b gets 35
      20  from pool > lab > b
      15  from the rest of pool > lab > b
    fund reserve collects 60
      15  from the overflow of a
      45  from the overflow of pool

    """
}

test "a faculty shares its rest once more before it overflows" {
  text = `
    pool 200
    faculty science cap 40 overflow common {
      project a request 5 overflow common
      project b request 99
    }
    project c request 500
    fund common {
      to c
    }
    `
  expect report_on(text) == """
    Awards
    ======
    recipient        request  floor  cap  award  held back by
    faculty science      104      -   40     40
      project a            5      -    -      5  nothing
      project b           99      -    -     35  the cap of 40 on science
    project c            500      -    -    160  its share of pool and common

    200 awarded + 0 unspent = 200 in the pool

    Rounds
    ======
    pool shares 200 by weight
      round 1: 200 over a total weight of 2
        science  weight 1  offered 100  takes 100
        c        weight 1  offered 100  takes 100

    science shares 40 by weight
      round 1: 40 over a total weight of 2
        a  weight 1  offered 20  takes 20
        b  weight 1  offered 20  takes 20

    a overflows 15 into common

    science shares 15 by weight, from the rest of science
      round 1: 15 over a total weight of 1
        b  weight 1  offered 15  takes 15

    science overflows 45 into common

    common shares 60 by weight
      round 1: 60 over a total weight of 1
        c  weight 1  offered 60  takes 60

    Sources
    =======
    project a gets 5
      5  from pool > science > a
    project b gets 35
      20  from pool > science > b
      15  from the rest of science > b
    project c gets 160
      100  from pool > c
       60  from common > c
    fund common collects 60
      15  from the overflow of a
      45  from the overflow of science

    """
}

test "a project is held back by its share if that rest runs out below the cap" {
  text = `
    pool 100
    faculty science cap 40 overflow common {
      project a request 5 overflow common
      project b request 99
    }
    project c request 500
    fund common {
      to c
    }
    `
  expect report_on(text) == """
    Awards
    ======
    recipient        request  floor  cap  award  held back by
    faculty science      104      -   40     35
      project a            5      -    -      5  nothing
      project b           99      -    -     30  its share of pool
    project c            500      -    -     65  its share of pool and common

    100 awarded + 0 unspent = 100 in the pool

    Rounds
    ======
    pool shares 100 by weight
      round 1: 100 over a total weight of 2
        science  weight 1  offered 50  takes 50
        c        weight 1  offered 50  takes 50

    science shares 40 by weight
      round 1: 40 over a total weight of 2
        a  weight 1  offered 20  takes 20
        b  weight 1  offered 20  takes 20

    a overflows 15 into common

    science shares 10 by weight, from the rest of science
      round 1: 10 over a total weight of 1
        b  weight 1  offered 10  takes 10

    common shares 15 by weight
      round 1: 15 over a total weight of 1
        c  weight 1  offered 15  takes 15

    Sources
    =======
    project a gets 5
      5  from pool > science > a
    project b gets 30
      20  from pool > science > b
      10  from the rest of science > b
    project c gets 65
      50  from pool > c
      15  from common > c
    fund common collects 15
      15  from the overflow of a

    """
}

fn has_room(recipient: Recipient, account: Account) -> Bool {
  if recipient.cap == account.award { return false }
  if recipient.kind is :project(request) { return account.award < request }
  for i, member in recipient.members {
    if member.weight > 0 and has_room(member, account.members[i]) { return true }
  }

  false
}

fn all_with_room(recipient: Recipient, account: Account) -> List<Text> {
  var names = List<Text>()
  if has_room(recipient, account) { names.push(recipient.name) }
  for i, member in recipient.members { names.append(all_with_room(member, account.members[i])) }
  names
}

test "nobody sends credits along a route while a project inside them has room" {
  var parsed = parse(random_term(u64(each(0..2000))).text())

  // Only reserves are left, so that no fund can fill the room afterward.
  for edit fund in parsed.funds { fund.weights = Map() }
  allocation = allocate(parsed)
  with_room = all_with_room(parsed.top, allocation.top)
  for step in allocation.books.history.steps {
    if step is :overflow(sent) { expect not with_room.has(sent.from) }
  }
}
