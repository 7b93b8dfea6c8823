# Notes

## Open questions
- SPEC.md doesn't say what water does to light. Here its surface is opaque: it scatters light by
  its color, as stone does, and nothing below it is lit.
- SPEC.md names only the blocks as making a solution invalid. Here the stone colors, the water, the
  sun and the sky do too, since the saved light would be wrong for them.
- SPEC.md mentions sound as WAV, but describes nothing to hear, so the program makes no sound.

## Rules that must always hold
1. A fully sealed chamber stays exactly black.
2. No patch gives out more light than it receives.
3. Splitting a patch preserves its area exactly.
4. Moving the camera never changes the saved lighting.
5. Once the blocks change, the old solution is refused.
6. The bouncing ends with little light left, and all the light that came in is accounted for.
