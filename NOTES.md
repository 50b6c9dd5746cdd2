# Notes

## Open questions about the spec
- **Which prizes are there?** The spec names none. We take the first 3 overall and the first 3 in
  each category, by gun time, and options change both counts. Where prizes roll down to the next
  runner, the counts have to include those places. Team prizes aren't known to the program.
- **Should an exchange of chips be corrected, or only reported?** It's corrected when both runners
  were noted, each at the other's chip time. With less evidence the times stand. Both go to review.
- **What's a valid chip time?** We take a chip's earliest read at or after the gun.
- **What's a crowded finish?** We take 3 or more crossings within the tolerance of each other.

## Rules that must always hold
1. One press of the button never supports two finishers.
2. The results never put a later press ahead of an earlier one.
3. A runner with a valid chip time never gets an estimate in its place, and never loses their place
   in the results.
4. A recovered time that could affect a prize always goes to review.
5. Nobody gets a backup time unless their bib was noted at that press.
6. Nobody gets another chip's time without it going to review.
