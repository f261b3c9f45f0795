# Research Credits Poured Downhill

`downhill` divides a university's pool of computing credits among faculties, groups and projects, by
rules that a committee writes. It prints the awards, the limit that held each project back, any
guarantee that can't be met, who's left out for want of their minimum, every round of redistribution,
and where each project's credits came from.

From the top of the project, these commands build it and run it on the example below:

    stet build -o tmp/downhill
    tmp/downhill examples/spring.rules

Give `-` in place of the file to read standard input. The exit code is 0 if every guarantee is met,
1 if one isn't (the report is still complete), 2 if the rules or the command line are wrong, and 3
if the report couldn't be written.

## An example

These rules divide 10,000 credits. Each newcomer is guaranteed 500, science has twice the weight of
arts or climate, and what arts can't use goes to a common fund for two other projects.

    # Spring term
    pool 10,000
    floor 500 for newcomer

    faculty science weight 2 cap 6,000 {
      group physics weight 2 {
        project lattice request 5,000 weight 3 cap 1,800
        project optics request 2,000 tag newcomer
      }
      project genome request 4,000
    }

    faculty arts floor 1,000 overflow common {
      project corpus request 1,200
      project archive request 300 tag newcomer
    }

    project climate request 6,000

    fund common {
      to genome
      to climate weight 2
    }

The report begins like this, and the rest is in [examples/spring.txt](examples/spring.txt).

    Awards
    ======
    recipient            request  floor    cap  award  held back by
    faculty science       11,000      -  6,000  5,292
      group physics        7,000      -      -  3,333
        project lattice    5,000      -  1,800  1,800  the cap of 1,800 on lattice
        project optics     2,000    500      -  1,533  its share of pool
      project genome       4,000      -      -  1,959  its share of pool and common
    faculty arts           1,500  1,000      -  1,500
      project corpus       1,200      -      -  1,200  nothing
      project archive        300    500      -    300  nothing
    project climate        6,000      -      -  3,208  its share of pool and common

    10,000 awarded + 0 unspent = 10,000 in the pool

Every rules file in [examples](examples) has its whole report beside it.

## The language

There's one statement on each line. A `#` starts a comment at the start of a line or after any kind of
space, and any other outside a comment is refused. A name is one word, and is unique in the file.
Numbers are whole, and may have commas.

| Statement | Meaning | Settings |
|-|-|-|
| `pool CREDITS` | The credits to divide. This comes first. | overflow |
| `faculty NAME {` … `}` | Holds groups and projects. Its award is the sum of theirs. | weight, floor, cap, overflow |
| `group NAME {` … `}` | The same as a faculty. | weight, floor, cap, overflow |
| `project NAME request CREDITS` | Receives credits. | weight, floor, cap, overflow, tag, minimum |
| `floor CREDITS for TAG` | A floor for each project with that tag, anywhere inside the block that this line is in. | |
| `minimum AMOUNT each` | A minimum for each project anywhere inside the block that this line is in, or at top level for the whole file. It may stand anywhere there, but only once, and not in a fund. | |
| `fund NAME {` … `}` | A common pool, declared outside any group. Without a block, it's a reserve that stays unspent. | overflow, budget |
| `to NAME` | In a fund: a faculty, group or project that it goes to, or `pool` for everyone. | weight |

| Setting | Meaning |
|-|-|
| `weight N` | Its share compared with its neighbors'. The default is 1, and 0 takes no weighted share. |
| `floor CREDITS` | It's guaranteed this much, or all that it asks for if that's less. |
| `cap CREDITS` | It never gets more. A group's cap covers all that its projects get, by any route. |
| `overflow FUND` | What it can't use goes to that fund, and not back to its neighbors. A fund can only overflow into one that's declared after it. |
| `tag WORD` | A label for `floor … for`. A project may have several. |
| `minimum AMOUNT` | The project gets this much or nothing, unless a floor needs it. See [Minimums](#minimums). |
| `budget CREDITS` | The fund gets this much off the top of the pool. See [Budgets](#budgets). |

A tag that no `floor … for` names is refused, since it's probably misspelled. A floor anywhere in the
file counts, even in another block. To keep a tag that you aren't using, write `floor 0 for TAG`.

## How the credits are poured

1. **Floors** are paid first, off the top of the pool. Members' floors count toward their group's,
   and the rest of a group's floor is [shared in it](#the-rest-of-a-floor). Where the pool or a cap is
   too small, those directly under it are cut in proportion to what their floors need, and so on
   down. The funds' **budgets** are set aside from what the floors leave.
2. **The pool** is then shared by weight, one level at a time. In each round, everyone whose
   offer reaches their request or cap takes just that and drops out. The next round shares all the
   rest among the others. Someone with an overflow route never drops out: they go on taking their
   share, and send what they can't use to the fund. Before the pool, a faculty or a group sends any,
   they're shared inside it once more, by weight, without routes and within every cap. The report
   calls those "the rest of" it. What its members have already sent stays sent.
3. **Each fund,** in the order that they're declared, is shared in the same way by its own weights.
   The exact shares stay within each recipient's room and every cap above it. What nobody can take
   follows the fund's overflow route, or stays unspent.
4. **The rest of the pool** is shared by weight once more, without overflow routes, if anyone has
   room for it. That only happens where overflow from inside a group used up its cap in step 2.

**Fractions** are exact until a sharing's last round. Then every share is rounded down, and the
credits left over go one each to the largest fractions. A tie goes to whoever is declared first in
the file.

A fund's shares are also rounded just once. Where the exact shares fill a cap, the recipients under
it settle their odd credits among themselves, innermost cap first, so that it ends full. The rounds
show them as one row, with their group's name and their total weight, and then in a sharing of their
own. All the others settle theirs together. An odd credit that would break a cap passes to the next
in order, and the one passed over is shown as "rounded down by the cap on" the nearest such group.

## The rest of a floor

What its members' floors don't cover of a group's floor goes in three steps, each of which shares
what the one before it left:

1. By weight, as far down as the weights reach. Rounds says "by weight, toward the floor of arts".
2. By weight, among members of weight above 0 that still have room, behind a weight of 0 further in.
   Rounds says "by weight, to complete the floor of arts", but only if there's such a member.
3. Equally, among members of weight 0. Rounds says "equally, to complete the floor of arts".

A member group shares what it gets in the last two steps by the same three, as if the floor were its
own. [examples/floors](examples/floors) has whole reports.

## Budgets

A committee can vote a fund a fixed sum, in whole credits and not as a percentage:

    fund climate budget 2,000 {
      to ocean
      to ice weight 2
    }
    fund emergencies budget 150

The budget comes off the top of the pool, so there's that much less to share by weight. It's added to
whatever overflows into the fund, and all of that is shared together in the fund's usual turn. What
its recipients can't take follows its overflow route, or else stays unspent in it, and doesn't return
to the pool. These credits count toward a project's minimum. `budget 0` is the same as none.

Rounds begins with a line for each budget, and Sources lists it first in what the fund collects.
[examples/budgets](examples/budgets) has whole reports.

A budget never costs anyone a guarantee. The floors are paid as if there were no budgets, even where a
fund would have gone to the same projects. Then each fund, in the order that they're declared, gets as
much of its budget as is left. A budget that's cut isn't a mistake in the rules, even if it's above the
whole pool, and doesn't change the exit code. Sources lists only what was set aside, and Rounds says
how far short that is, even if it's 0:

    pool sets aside 100 for emergencies
      50 short of its budget of 150, because of too small a pool

## Minimums

A minimum is a number of credits, as in `minimum 600`, or a whole percentage of the project's request
from 0 to 100, as in `minimum 25%`, which rounds up. One above the request counts as the request. A
project's own setting wins, even 0, and then the nearest block's `minimum … each`.

A project is **short** if its whole award is above 0 and below its minimum, unless a floor needs it.
A floor **needs** it if, without it, the projects still in could take less of that floor, within their
requests and the caps on or inside the floor's owner. So its own floor above 0 always does.

1. All four steps above are poured.
2. While anyone is short, the one furthest short is left out, and everything is poured again from the
   start. That's the one with the smallest exact fraction of its minimum, or in a tie the one declared
   last.
3. Those left out are tried again, latest first, and each comes back if nobody would then be short.
   This repeats until none comes back.

A project that's left out is poured as if it requested 0. It has no room, even for a fund, and any
route of its own still carries its share. Minimums aren't guarantees, so they never cause exit code 1.
Guarantees still go by the requests as written, so leaving a project out never hides or shrinks one
that's unmet.

The report shows the final pouring, with the requests as written. If any minimum is above 0, Awards
has a column of them, in credits. A project that's left out is held back by "its minimum of 60", and
one that merely gets 0 keeps its usual limit. Just before Rounds, a section has a line for each
project that's left out or kept below its minimum, in file order:

    Minimums
    ========
    a is kept for its own floor, and gets 40 of its minimum of 60
    b is kept for the floor of lab, and gets 50 of its minimum of 60
    c is kept for the floor of lab, and gets 50 of its minimum of 60
    d is left out: with it, d would get 33 of its minimum of 60

A kept project's line names the nearest floor that needs it. For one left out, it tells what bringing
it alone back would do: to that project if it would be short, and otherwise to whoever would be
furthest short. [examples/minimums](examples/minimums) has whole reports.

Each project that's left out costs at least two more pourings. A term of 2,000 projects that leaves
out 200 usually takes under a second, and longer if its groups nest very deep. Minimums are slow with
hundreds of funds, or with thousands of projects left out. With 200 funds, a term of that size takes
several seconds, and one that leaves out 3,600 of 10,000 projects takes 15 seconds or more.

## What "held back by" tells you

Several limits may hold a project back at once. The report names one, by a fixed order that
[NOTES.md](NOTES.md#which-limit-is-named) gives, and lifting that limit alone doesn't always raise the
award:

- A weight of 0 is named even where a cap stopped the credits of a floor that's met anyway. Say that a
  faculty with `floor 100` holds two projects of weight 0, and one is inside a group with `cap 10`. That
  one's weight is named, though it gets 10 at any weight, and would get more without the cap.
- A full cap is named even where the pool has nothing left. If a neighbor's floor takes the whole pool
  and also fills their group's cap, a project gets 0 under any cap.
- What a cap turned away may have come back to the project through a fund, so raising it may not help.

[examples/limits](examples/limits) shows the first two, as weight_before_cap and cap_before_pool.

## What's proved, and what's tested

The proofs cover every term, from the rules as they were read to the figures that the report is given.
They take as given that names are unique, that every route leads to a fund, and that a fund's route
leads to a later one. Below, a project that's left out for its minimum has no room, and credits can
**reach** a project if no full cap or weight of 0 is in the way.

### Proved

**No credit is lost or wasted.**

- The awards and the unspent remainder add up to the pool exactly, in whole credits.
- No credit stays in the pool or in a fund while a project that it could reach from there has room.
  Nobody sends credits along a route while they could reach a project with room inside the sender.

**Nobody gets too much.**

- No project gets more than its request, and no project, group or faculty gets more than its cap,
  with all routes added together.

**Guarantees come first.**

- If there's any way to meet all the guarantees within the whole pool, the requests and the caps,
  they're all met, whatever the budgets. Those listed as unmet are exactly those who got less than
  their guarantee.
- Everyone gets exactly as much of their guarantee as if nobody were left out for a minimum, even when
  the guarantees can't all be met.

**The shares follow the rules.**

- Each award, and what stays in the pool and in each fund, is exactly what the
  [four steps](#how-the-credits-are-poured) give, with a floor's [three](#the-rest-of-a-floor), down to
  who gets each odd credit. The rounds always come to an end.
- At every depth, the floors give a member of weight 0 no more than the floors at or inside it need,
  unless all its neighbors with weight are full.
- Each fund gets its whole budget, or all that the floors and the earlier funds' budgets leave. That's
  paid out by the fund or by one along its overflow route, or else stays unspent in one of them.
- Each time the pool or a group shares credits by weight, its members get them in proportion to their
  weights, to within a credit each. Only one that can't take any more falls further behind.
- What a fund gives each recipient is less than one credit from its exact share, and a cap that the
  exact shares fill ends full.

**Minimums are respected.**

- Every project gets at least its minimum or nothing, unless it's listed as kept, with its true
  figures and a floor that needs it.
- No project is left out if bringing it alone back would leave nobody short. The one that's listed as
  standing in its way would be short, with just those figures.
- Leaving projects out and bringing them back always comes to an end.

**Every award is traced.**

- The amounts of a project's sources add up to its award, and each names the floor, the pool, the
  sender's rest or the fund that paid it. None names a source that the rules give no path to that
  project.

Most of these claims are on `allocate`, in src/allocate.stet, which pours once, and on `select`, in
src/selection.stet, which picks the final pouring. The one about a single sharing is on `divide`, in
src/divide.stet, the one about floors and weights of 0 is on `pay_floors`, in src/floors.stet, and the
one about sending is on `send_along_route`, in src/pour.stet. `stet prove --thorough` checks them all.

### Only tested

- **Reading the rules** is only tested. That includes comments, budgets, floors for tags, working out
  each minimum in credits, and refusing mistakes, even those that the proofs assume aren't there.
- **Who is left out** is only tested, beyond what's said above. The tests check that only a project that
  was short ever is, and the order in which projects are left out and brought back.
- **The reasons in the report** are only tested. The tests check that what's named under "held back by"
  and "because of" is real, and which is named if several apply. They also check that a kept project's
  floor is the nearest, and whose figures are given if several would be short.
- **The report's text and the exit codes** are only tested. The text includes the totals, the rounds,
  who's shown as rounded down by a cap, the paths in Sources, the lines for budgets, what each fund is
  said to collect and the figures of a shortfall.
- **Two comparisons between terms** are only tested. Budgets change no shortfall when the guarantees
  can't all be met, and taking away a cap that a fund doesn't fill changes nothing in how it shares.

`stet test --thorough --scripts` runs the tests. They compare every section of the report with that of
a separate, slow model, on thousands of generated terms. The layout of columns, the wording of a
shortfall's cause and the messages for mistakes are only tested on examples.

Arithmetic and indexes that aren't proved safe are checked at run time, so a bug there would stop
the program before it printed any award.
