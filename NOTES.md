# Notes

## Open questions
- **Is DL1ABC/EA8 in Germany or the Canary Islands?** SPEC.md says that the longest prefix wins, which is DL, though the station is in EA8. The library follows SPEC.md.
- **How does a multiplier pay?** SPEC.md calls it a bonus. Here the score is the points times the multipliers, as in the large contests. A contest with no multipliers scores its points.

## What must always hold
1. A station is worth exactly what logging it next would add to my score.
2. A forbidden repeat earns me nothing: no points and no multiplier.
3. Each multiplier counts once within its scope.
4. A listed full call sign overrides any prefix, and otherwise the longest prefix wins.
5. Every announced station is in the ranking once, and none is below one that's worth less.
6. No garbled announcement or mistyped file crashes my logging program.
