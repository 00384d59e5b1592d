# Notes

## Open questions
- **What if the current settings themselves go over the memory ceiling, or fail?** Then there's nothing to compare with. The tuner stops with an error and recommends no change. It could instead look for any settings that fit, but the spec only lets a final comparison replace the current ones.
- **How clearly must the winner beat the current settings?** The spec doesn't say. It has to be faster by more than a margin, 2% unless the user gives another, in every pass of the final. So on a noisy machine a small real gain may be turned down.
- **When can a candidate "clearly" not win, if too few others have finished to tell?** Once it has used three times as long as the current settings, unless the user gives another factor. Without this, a first candidate that hangs would never be ended.

## Rules that must always hold
1. Candidates in a round are compared on the same scenes.
2. A trial that was cut off never counts as a finished timing.
3. No candidate is cut off while it could still qualify, and it's the better half that advances.
4. Settings that fail the output check, go over the memory ceiling or crash can't win.
5. My current settings stay recommended unless the final comparison beats them.
6. Only one trial runs at a time, and nothing that it started outlives it.
