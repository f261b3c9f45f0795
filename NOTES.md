# Notes

## Open questions
SPEC.md is a short brief. These are the choices that the owner is likeliest to want changed.

- **Does a faculty's cap cover what its projects get from a common pool?** Here it does, since
  "nobody receives more than their cap, even through several routes". So a common pool can't top up
  a project whose faculty is at its cap.
- **Who pays for a guarantee?** Here all guarantees come off the top of the pool, and weights share
  the rest. So a faculty's newcomers don't come out of that faculty's weighted share.
- **Who goes short when the guarantees can't all be met?** Here everyone who competes for the
  missing credits is cut in proportion, the awards are still made, and each shortfall is reported.

## What must always hold
1. The awards and the unspent remainder add up to the pool exactly, in whole credits.
2. No project gets more than it asked for, and no project, group or faculty gets more than its cap,
   however many routes lead to it.
3. If the guarantees can all be met, they are. Each one that isn't met is reported.
4. Credits are shared in proportion to weight. Fractions are settled by largest remainder, and a tie
   goes to whoever is declared first.
5. No credit is left unspent while a project that it could reach has room for it.
6. The explanation is true: a project's sources add up to its award, and the limit that's named is
   one that held it back.
