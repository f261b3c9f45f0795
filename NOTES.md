# Notes

## What must always hold
1. The awards and the unspent remainder add up to the pool exactly, in whole credits.
2. No project gets more than it asked for, and no project, group or faculty gets more than its cap,
   however many routes lead to it.
3. If the guarantees can all be met, they are, and a minimum never costs anyone a guarantee. Each one
   that isn't met is reported.
4. Credits are shared in proportion to weight. So are a floor's, at every depth: a member of weight 0
   gets none of the rest of a floor while a neighbor with weight has room. Fractions are settled by
   largest remainder, and a tie goes to whoever is declared first.
5. No credit is left unspent while a project that it could reach has room for it, or sent along a route
   while such a project is inside the sender. A credit can't reach past a full cap or a weight of 0,
   and a project that's left out for its minimum has no room.
6. The explanation is true: a project's sources add up to its award, and the limit that's named is
   one that held it back.
7. What a fund gives each recipient is less than one credit from its exact share, and a cap that the
   fund doesn't fill makes no difference to how it shares what it has.
8. No credit that's set aside for a fund reaches a project except through that fund or along its
   overflow route.
9. Every project gets at least its minimum or nothing, unless a floor needs it, and then the report
   says so. No project is left out if bringing it alone back would leave nobody short.
10. No tag that lacks a floor silently costs a project its guarantee, and no `#` inside a word silently
    drops a setting.

## Other rules that a user would notice

### Which limit is named
A project that gets less than its request is "held back by" the first of these that applies:

1. **Its minimum,** if it's left out.
2. **Its own cap,** if that's full.
3. **Whatever cut its floor,** if its own floor is unmet, or a group's floor that Sources says paid it.
   That's the nearest full cap, or else its share, with the pool first among its sources.
4. **The nearest weight of 0,** if that cuts it off from every source.
5. **Its share of empty funds,** if its only sources are funds that collect nothing.
6. **The nearest full cap above it,** if that was full once the pool had been poured, or a later source
   that had credits and reaches the project.
7. **The nearest cap that overflow used up and that kept credits out,** if the pool reaches the project.
   A cap kept credits out if its group would have let in at least one more whole credit of the pool
   without it, in any round, or through a faculty that it filled up. If that faculty is at its own cap
   too, and the group was offered no more than it took, the faculty's cap is named. A cap doesn't
   count if its group, or anyone above that, shared their rest again, but one above the sender does.
8. **Its share** of the pool and the funds that reach it.

### Floors and minimums
- If several floors apply to a project, the highest counts.
- A floor above a cap isn't a mistake in the rules. The cap wins, and the guarantee is reported. If the
  pool is too small as well, that floor is weighed at the capped amount.
- A minimum above a cap isn't a mistake either, and the cap doesn't lower it. The project gets nothing,
  unless a floor needs it.
- When a project comes back, the pass goes on to those left out before it. Those left out after it are
  tried again in the next pass.

### Overflow
- A recipient's overflow route only carries its weighted share of the pool. What it can't use of a
  floor's or a fund's credits goes to its neighbors.
- Overflow from inside a capped group only uses up its cap while the pool's weighted shares are poured.
  Credits that are shared after that can fill the group up to its cap.
- Credits that have overflowed belong to the fund, even if it's the pool that sent them. They can only
  reach that fund's recipients, so they may stay unspent while another project has room.

### Reading the rules
- Only one mistake in a file is reported, which isn't always the earliest, and then nothing is awarded.
- A fund can't go to both a group and something inside it, or to anyone twice.
- A `floor … for` that covers no project is refused, since its tag is probably misspelled. A
  `minimum … each` that covers no project is accepted.
- Lines end with LF or CR LF. Any other line break in the middle of one is refused, even in a comment.
- Any kind of space separates words, including a no-break space. A zero-width character isn't a space.
- Names are case-sensitive, can't contain braces, `#` or control characters, and can't be `pool`.
- Tags are the same if they differ only in invisible characters or in how an accent was typed. So are
  names, which makes the second a duplicate, but `to` and `overflow` need a name as it was declared.
- A number with commas can't begin with 0.
- A number can be up to 10^18, as can the total of the requests and of the weights. Groups can nest 100
  deep.
