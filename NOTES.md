# Notes

## Open questions about the spec
- Does "agree" include brightness? Taken as yes: the screens stand side by side, so a link matches
  the light itself, in cd/m². A color that's too bright for the second screen is one it can't show.
- Does it include the glow of a black screen? Taken as no: a profile has only curves and a matrix,
  so the glow is subtracted from the measurements, and black stays black.
- Does a fault in the first profile block a link, though only the second is inverted? Taken as yes.
- Is a nearly singular matrix one that "can't be inverted"? Taken as no: only a determinant of
  exactly 0 blocks. Such a screen links, and the report lists all that it can't show.

## What must always hold
1. Editing one tag never changes another, even one that shared its bytes.
2. Tags from tools that this one doesn't know are kept exactly.
3. A curve that runs backward, or a matrix that can't be inverted, blocks linking.
4. Every table entry that was clipped to the screen's range is counted in the report.
5. A sampled color that the report doesn't list looks the same on both screens.
6. A command that's refused or interrupted never costs me a profile.
