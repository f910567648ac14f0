# Notes

## Open questions
SPEC.md is a brief, so these were decided without the owner.

- **What is the removal deadline measured from?** From the day that the brood is ready to fly, and
  not from its flight. Cold days can hold a flight back, but nobody should count on that.
- **What about a brood that spends the winter in the tree?** A run covers one season, so that brood
  has no deadline, and its stand is listed last.
- **How is weather filled in?** A short gap by a straight line, and anything else, including the
  future, from the station's monthly normals. Normals have no warm spells, so a flight that's
  predicted from them tends to be late.
- **What starts winter rest?** A date, which stands for the short days, or a cold spell before it.
- **Are there sister broods?** No. A brood starts only when the one before it flies.

## Rules that must always hold
1. Every predicted date is the one that a plain day-by-day calculation gives for that stand alone.
2. No brood skips a stage.
3. No brood flies on a day below the flight threshold, or once winter rest has begun.
4. A removal deadline is never on or after the day that its brood flies.
5. The inspection list has every stand once, with the earliest removal deadline first.
6. A date without a mark stays the same whatever the filled-in days were really like.
7. A measured temperature is never replaced, and input that makes no sense is refused.
