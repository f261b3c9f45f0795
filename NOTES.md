# Notes

## Open questions
- Should a cap be named ahead of a weight of 0 when it stops the credits of a floor that's met anyway?
  Faculty f has `floor 100`, and holds z and a group with `cap 10`, which holds a. Both projects have
  weight 0. a gets 10 at any weight, and would get 50 without the cap. For now the weight is named,
  since only an unmet floor excuses it.
- Should a pool that has nothing left to share by weight count as empty, as a fund does? If a
  neighbor's floor takes the whole pool and also fills their group's cap, a project gets 0 under any
  cap. For now that cap is named.

## What must always hold
1. The awards and the unspent remainder add up to the pool exactly, in whole credits.
2. No project gets more than it asked for, and no project, group or faculty gets more than its cap,
   however many routes lead to it.
3. If the guarantees can all be met, they are. Each one that isn't met is reported.
4. Credits are shared in proportion to weight. Fractions are settled by largest remainder, and a tie
   goes to whoever is declared first.
5. No credit is left unspent while a project that it could reach has room for it. One that's left out
   for its minimum has no room, here or in rule 8.
6. The explanation is true: a project's sources add up to its award, and the limit that's named is
   one that held it back.
7. No project loses a guarantee unnoticed through a tag that no floor names.
8. Nobody sends credits along a route while a project inside them, with no full cap or weight of 0 in
   the way, has room for them.
9. What a fund gives each recipient is less than one credit from its exact share, and a cap that the
   fund doesn't fill makes no difference to how it shares what it has.
10. Every project gets at least its minimum or nothing, unless a floor needs it, and then the report
    says so.
11. No project is left out if bringing it alone back would leave nobody short.
12. A minimum never costs anyone a guarantee.
13. No credit that's set aside for a fund reaches a project except through that fund or along its
    overflow route.
14. A floor's credits follow the weights at every depth: a member of weight 0 gets none of the rest of
    a floor while a neighbor with weight has room.
15. No `#` inside a word silently drops a setting.

## Other rules that a user would notice
- A fund can't top up a project whose faculty or group is at its cap.
- Guarantees come off the top of the pool, so a faculty's newcomers don't come out of its weighted
  share.
- If the guarantees can't all be met, everyone who competes for the missing credits is cut in
  proportion, and the awards are still made.
- Floors are paid as if there were no budgets, even where a fund would have gone to the same projects.
- Budgets that the pool can't cover aren't a mistake in the rules, even if they're above the whole pool,
  and don't change the exit code. Rounds says how far short each one is, even if it gets 0. Sources
  lists only what was set aside.
- Someone with an overflow route shares in later rounds once they're full, so part of what their
  neighbors free also ends up in the fund.
- Overflow from inside a capped group uses up its cap while the pool's weighted shares are poured.
  Credits that are shared after that can fill the group up to its cap.
- A recipient's overflow route only carries its weighted share of the pool. What it can't use of a
  floor's or a fund's credits goes to its neighbors.
- Credits that have overflowed belong to the fund, even if it's the pool that sent them. They can only
  reach that fund's recipients, so they may stay unspent while another project has room.
- If several floors apply to a project, the highest counts.
- A floor above a cap isn't a mistake in the rules. The cap wins, and the guarantee is reported.
- When the pool is too small, a floor that a cap already cuts is weighed at the capped amount.
- If several limits hold a project back, the first of these is named: its minimum if it's left out,
  its own cap, whatever cut its floor, a weight of 0 that cuts it off from every source, the nearest
  full cap above it, the nearest cap that kept credits out and that overflow used up, and its share.
- If a project's own floor is unmet, or a group's floor that paid it anything, a weight of 0 isn't
  named. The nearest full cap is, or else its share, with the pool first among its sources. A floor
  has paid a project if Sources says so.
- If a project's only sources are funds that collect nothing, its share of them is named, and no cap
  above it. Its minimum, its own cap and a cut floor still come first.
- A cap that overflow used up kept credits out if its group would have let in at least one more whole
  credit of the pool without it, in any round, or through a faculty that it filled up. If that faculty
  is at its own cap too, and the group was offered no more than it took, the faculty's cap is named.
- If a sender's rest runs out because overflow used up a cap further up, that outer cap is named, and
  not the project's share.
- A full cap only holds a project back if it filled by the time that the pool was poured, or a later
  source that had credits and reaches the project. A cap that overflow used up doesn't hold it back
  if its group, or anyone above that, shared their rest again. Raising a named cap doesn't always
  help, since what it turned away may have come back through a fund.
- Guarantees are measured against the requests as written, so leaving a project out never hides or
  shrinks one that's unmet.
- A minimum above a cap isn't a mistake in the rules, and the cap doesn't lower it. The project gets
  nothing, unless a floor needs it.
- When a project comes back, the pass goes on to those left out before it. Those left out after it are
  tried again in the next pass.
- A project that would get 0 isn't short, so it can come back, and then has its usual limit.
- A `minimum … each` that covers no project is accepted. Like any line, it can't come before `pool`.
- A fund can't go to both a group and something inside it, or to anyone twice.
- A `floor … for` that covers no project is refused, since its tag is probably misspelled.
- Only one mistake in a file is reported, which isn't always the earliest, and then nothing is awarded.
- Lines end with LF or CR LF. Any other line break in the middle of one is refused, even in a comment.
- Any kind of space separates words, including a no-break space. A zero-width character isn't a
  space, so a `#` just after one is refused, as is one just after a brace.
- Names are case-sensitive, can't contain braces, `#` or control characters, and can't be `pool`.
- Tags are the same if they differ only in invisible characters or in how an accent was typed. So are
  names, which makes the second a duplicate, but `to` and `overflow` need a name as it was declared.
- A number with commas can't begin with 0.
- A number can be up to 10^18, as can the total of the requests and of the weights. Groups can nest 100
  deep.
