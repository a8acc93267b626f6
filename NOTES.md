# Notes

## Rules that must always hold

1. The correlations are those of a plain, slow calculation, to within a small tolerance.
2. No averaging window crosses a gap in a recording.
3. Each sway pattern pairs with at most one earlier pattern, and no earlier pattern is used twice.
4. A change is flagged only if it's beyond the spread of the earlier recordings.
5. The report never declares a building safe.
6. A recording that can't be used is refused with the reason, and never passes for "no change".
