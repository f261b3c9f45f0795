# Reviews

## 2027-01-08, at 077a4eb

One bug, in the explanation. No wrong award, lost credit or panic was found.

### What was tried
- 60,000 generated terms, against a separate model that shares no code with the program or its
  tests. They had up to 25 recipients, with floors, caps, weights of 0, routes, minimums, four funds
  with budgets, and numbers up to 10^16. Every award, remainder, exit code and project left out
  agreed, and the printed rounds and sources added up.
- On the same terms, removing each group's cap that was blamed, and enlarging each pool that was
  blamed for a shortfall.
- Budgets of 10^18, above the pool, negative, as a percentage and in the wrong place. Malformed
  percentages, keywords as names, `#` in a word, invisible and right-to-left characters, a byte order
  mark, CR LF, UTF-16, an empty file and the same rules twice.
- A folder, a link, closed input and output, a full disk, and the report piped back in.
- 100,000 projects with 100 budgeted funds (2 s), and up to 10,000 with minimums (see below).

### Bug: a cap is blamed for a project that no credits were on their way to

    pool 100
    group g cap 50 {
      project a request 100
      project b request 100 weight 0
    }
    project c request 100
    fund f {
      to b
    }

**Right answer:** b gets 0, held back by "its share of f". Its weight of 0 cuts it off from the pool,
and its only source, f, collects nothing. Rule 6 in NOTES.md says that the limit that's named is one
that held the project back, and this cap stopped nothing that could have reached b. With a cap of 51,
of 1,000 or none, b still gets 0, and the report does say "its share of f". With the cap kept and
`budget 20` on f, b gets 10.

**The program** prints the row below, which sends the committee to raise a cap that can't help b.
The awards are right.

      project b      100      -    -      0  the cap of 50 on g

### For the owner to decide
Each of these follows README.md or NOTES.md, but could hurt someone.

1. **A budget that's cut is easy to miss.** With `pool 1000`, `project a request 2000` and
   `fund r budget 1,500`, a gets 0 and r gets 1,000. The exit code is 0, nothing goes to standard
   error, and only Rounds says that r is short. Should it show under Awards, or change the exit code?
2. **A budget can be cut though everything would fit.** The pool is 100, a requests 200 with
   `floor 80`, and b requests 100 with `weight 0`. Fund f has `budget 50` for a, and then e has
   `budget 20` for b. a gets 100 and b gets 0, although 80 and 20 would meet the floor and both votes.
   This is the open question in NOTES.md.
3. **A `#` inside a word silently drops the rest of the line.** `fund reserve#1 budget 150` sets
   nothing aside. With `floor 10 for c#`, the line `project a request 2000 tag c# cap 50` loses its
   cap, and a got 505. Both exit with 0. Should a `#` that touches a word be refused?
4. **Minimums and routes together can leave the whole pool unspent.** The pool is 100, and a and b
   each have `request 100 minimum 60 overflow r`, where r is a reserve. Both are left out and r keeps
   all 100, since the route of one that's left out still carries its share. If b has no route, a gets
   100.
5. **A tag whose floor is only in another block guarantees nothing, without warning.** With
   `floor 40 for new` inside a group, a project outside it with `tag new weight 0` gets 0.
6. **Minimums are slow with many funds, or with thousands left out.** README.md only warns of deep
   nesting. The times below are for `stet build`, on rules made by this command:

       awk -v n=10000 -v pool=20000000 -v funds=20 'BEGIN {
         print "pool " pool "\nminimum 50% each"
         for (p = 0; p < n; p++) print "project p" p " request " 500 + p * 977 % 11500
         for (f = 0; f < funds; f++) print "fund f" f " budget 5000 {\nto p" f "\n}" }'

   | n | pool | funds | left out | time |
   |-|-|-|-|-|
   | 2,000 | 7,400,000 | 0 | 231 | 0.3 s |
   | 2,000 | 7,700,000 | 200 | 309 | 8 s |
   | 10,000 | 20,000,000 | 0 | 3,605 | 30 s |
   | 10,000 | 20,000,000 | 20 | 3,620 | 89 s (0.07 s without minimums) |

   The ticket for minimums asked for seconds on 2,000 projects that leave out 200, which is met. If
   terms of 10,000 are expected, this needs work.
