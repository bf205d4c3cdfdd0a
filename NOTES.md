# Notes

## Open questions
- **What if the index crashes on the same net every time?** SPEC.md says to rebuild it and go on. After three tries the planner goes on without that net's list. Nearness is mutual, so the other nets' lists still name it, and the nets that have no list are all tested against each other. That can plan needless tests, but it misses no pair.
- **What if a group fails and both of its halves pass?** The short may come and go, or small leaks may add up. No pair is reported, since none failed by itself. The report lists the group as unexplained, and the board isn't called clean.
- **May a test be run again with another result?** Not in the same job. A results file that contradicts a recorded result is refused whole. To test a board again after a repair, plan a new job.
- **Does the driven net count toward the fixture's limit?** No, only the merged nets do.

## Rules that must always hold
1. No pair of neighbours that the index reports is left out of the tests.
2. A net is never tested against a group that it's in.
3. No group has more nets than the fixture can merge.
4. A failing group is retested as two nonempty halves, which together are exactly the group, and whose sizes differ by at most one.
5. A pair is reported as shorted only when a test of exactly that pair failed.
6. A board is never called clean while a test has failed or is still to be run.
7. A crash, of the index or of the planner, never loses a pair or a recorded result.
