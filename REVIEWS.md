# Reviews

## 2027-01-08, at 077a4eb

One bug, in the explanation. No wrong award, lost credit or panic was found.

### What was tried
- 60,000 generated terms, against a separate model that shares no code with the program or its
  tests. They had up to 25 recipients, with floors, caps, weights of 0, routes, minimums, four funds
  with budgets, and numbers up to 10^16. Every award, remainder, exit code and project left out
  agreed, and the printed rounds and sources added up.
- On the same terms, removing each group's cap that was blamed, and enlarging each pool that was
  blamed for a shortfall.
- Budgets of 10^18, above the pool, negative, as a percentage and in the wrong place. Malformed
  percentages, keywords as names, `#` in a word, invisible and right-to-left characters, a byte order
  mark, CR LF, UTF-16, an empty file and the same rules twice.
- A folder, a link, closed input and output, a full disk, and the report piped back in.
- 100,000 projects with 100 budgeted funds (2 s), and up to 10,000 with minimums (see below).

### Bug: a cap is blamed for a project that no credits were on their way to

    pool 100
    group g cap 50 {
      project a request 100
      project b request 100 weight 0
    }
    project c request 100
    fund f {
      to b
    }

**Right answer:** b gets 0, held back by "its share of f". Its weight of 0 cuts it off from the pool,
and its only source, f, collects nothing. Rule 6 in NOTES.md says that the limit that's named is one
that held the project back, and this cap stopped nothing that could have reached b. With a cap of 51,
of 1,000 or none, b still gets 0, and the report does say "its share of f". With the cap kept and
`budget 20` on f, b gets 10.

**The program** prints the row below, which sends the committee to raise a cap that can't help b.
The awards are right.

      project b      100      -    -      0  the cap of 50 on g

### For the owner to decide
Each of these follows README.md or NOTES.md, but could hurt someone.

1. **A budget that's cut is easy to miss.** With `pool 1000`, `project a request 2000` and
   `fund r budget 1,500`, a gets 0 and r gets 1,000. The exit code is 0, nothing goes to standard
   error, and only Rounds says that r is short. Should it show under Awards, or change the exit code?
2. **A budget can be cut though everything would fit.** The pool is 100, a requests 200 with
   `floor 80`, and b requests 100 with `weight 0`. Fund f has `budget 50` for a, and then e has
   `budget 20` for b. a gets 100 and b gets 0, although 80 and 20 would meet the floor and both votes.
   This is the open question in NOTES.md.
3. **A `#` inside a word silently drops the rest of the line.** `fund reserve#1 budget 150` sets
   nothing aside. With `floor 10 for c#`, the line `project a request 2000 tag c# cap 50` loses its
   cap, and a got 505. Both exit with 0. Should a `#` that touches a word be refused?
4. **Minimums and routes together can leave the whole pool unspent.** The pool is 100, and a and b
   each have `request 100 minimum 60 overflow r`, where r is a reserve. Both are left out and r keeps
   all 100, since the route of one that's left out still carries its share. If b has no route, a gets
   100.
5. **A tag whose floor is only in another block guarantees nothing, without warning.** With
   `floor 40 for new` inside a group, a project outside it with `tag new weight 0` gets 0.
6. **Minimums are slow with many funds, or with thousands left out.** README.md only warns of deep
   nesting. The times below are for `stet build`, on rules made by this command:

       awk -v n=10000 -v pool=20000000 -v funds=20 'BEGIN {
         print "pool " pool "\nminimum 50% each"
         for (p = 0; p < n; p++) print "project p" p " request " 500 + p * 977 % 11500
         for (f = 0; f < funds; f++) print "fund f" f " budget 5000 {\nto p" f "\n}" }'

   | n | pool | funds | left out | time |
   |-|-|-|-|-|
   | 2,000 | 7,400,000 | 0 | 231 | 0.3 s |
   | 2,000 | 7,700,000 | 200 | 309 | 8 s |
   | 10,000 | 20,000,000 | 0 | 3,605 | 30 s |
   | 10,000 | 20,000,000 | 20 | 3,620 | 89 s (0.07 s without minimums) |

   The ticket for minimums asked for seconds on 2,000 projects that leave out 200, which is met. If
   terms of 10,000 are expected, this needs work.

## 2027-01-08, at 66259f1

A second look at the same code. Three more bugs: one wrong award, and two in the explanation. No lost
credit or panic was found.

### What was tried
- Acting on every kind of limit that's named, by removing the cap, raising the weight, or enlarging
  the pool or the budget, on 40,000 generated terms. Half had small or round numbers, so that ties
  are common.
- The arithmetic and rounding order of every printed round, on 60,000 terms, and on 20,000 more that
  crowd up to 150 recipients under small, nested caps. All held.
- The same 60,000 without their budgets. The unmet guarantees didn't change, and each report was
  byte for byte that of 49ed98e, from before budgets.
- By hand: floors that meet weights of 0, caps and minimums, and names in Chinese, Persian, Hindi and
  emoji.
- A slow named pipe, `/dev/stdin`, odd file names, wrong arguments, and the example cut at every byte.
- 100,000 projects with 2,000 tag floors (3 s), 1,000 funds (6 s) or very uneven weights (1 s), a
  chain of 100,000 funds (0.4 s), and 2,000 projects in one fund with up to 1,998 left out (8 s at
  most).

### Bug 1: a group of weight 0 ignores its members' weights when it gets an outer floor

    pool 1000
    faculty arts floor 100 {
      group lab weight 0 {
        project a request 500 weight 9
        project b request 500 weight 1
      }
    }
    project c request 1000

**Right answer:** a gets 90 and b gets 10, by rule 4 in NOTES.md. Step 1 in README.md shares a floor
by weight, except that "if only members of weight 0 have room for that, they share it equally". That
gives lab the 100, but neither a nor b has weight 0. The floor does split 90 to 10 if lab has
`weight 1`, or `floor 100` of its own.

**The program** gives each 50, and exits with 0. Rounds says "lab shares 100 equally", and shows a
with "weight 1". If b has `weight 0`, it still takes 50, though a has room for all 100. Give a
`minimum 80` as well, and a is left out while b gets all 100.

### Bug 2: a weight of 0 is blamed for a floor that a cap or the pool cut

    pool 1000
    group g cap 60 {
      project a request 100 floor 100 weight 0
    }

**Right answer:** a gets 60, held back by "the cap of 60 on g", by rule 6. Its floor covers its whole
request, so its weight can't matter. It gets 60 with `weight 9`, and 100 with `cap 100`. The order of
limits in NOTES.md only chooses among those that did hold a project back.

**The program** says "the weight of 0 on a" under Awards, while Unmet guarantees puts the same 40
credits down to "the cap of 60 on g". It does so for a small pool too. With `pool 100`, the same a
outside any group, and `project b request 100 floor 100`, a gets 50 whether its weight is 0, 1 or
1,000, and the weight of 0 is blamed. The awards are right.

### Bug 3: a cap that turned nothing away is blamed when the group's share just equals it

    pool 1000
    faculty science cap 500 overflow spare {
      project a request 50 overflow spare
      project b request 1000
    }
    project c request 1000
    fund spare

**Right answer:** b gets 250, held back by "its share of pool", by rule 6. science is offered 500,
takes it all, and ends at 300. With a cap of 501, of 5,000 or none, b still gets 250. With the cap
kept, it gets 249 from a pool of 998, 251 from 1,002 and 350 from 1,200. All six of those reports
say "its share of pool".

**The program** says "the cap of 500 on science, part of which overflowed". The awards are right.

### For the owner to decide
Each of these follows README.md or NOTES.md, but could hurt someone.

1. **A larger pool can lower an award by more than rounding.** A group with `cap 500` holds a and b,
   which each request 1,000. Outside it, c has `request 300 overflow f`, and f goes to a. A pool of
   800 gives a 300. A pool of 1,000 gives it 250, and 200 stay unspent in the fund that's meant for
   it, since the cap fills before the fund's turn.
2. **The same guarantee can be met for one newcomer and halved for another.** The pool is 100, with
   `floor 40 for new`. A faculty with `floor 160` holds a, with `request 100 tag new`, and b, with
   `request 200`. Outside it, c has `request 100 tag new`. a gets 60, c gets 20, and b, with no floor,
   gets 20. That's README.md's step 1, but NOTES.md's "everyone who competes for the missing credits
   is cut in proportion" suggests that a and c would be cut alike.
3. **A shortfall with two causes names only one.** With `pool 40` and
   `project a request 100 floor 100 cap 50`, a is short by 60 because of "too small a pool". No pool
   would mend more than 10 of that, and the cap isn't named.
