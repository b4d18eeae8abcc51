# Notes

## Open questions
SPEC.md is a short brief. These are the choices that its owner is most likely to want changed.
- **What does a sketch look like?** No sample was given, so the notation in README.md is our own.
- **Who wins when the layout and the writer's numbers disagree?** The layout does, even where it's
  ambiguous, since a reader of the page never sees the numbers. There's a warning either way.
- **Are any comics read from right to left?** We assume not.
- **Is a stack of panels to the left of a tall one ambiguous?** We say so. The gutters lead down the
  stack, but many readers go across.

## Rules that must always hold
1. Every panel and every balloon appears exactly once in the sequence.
2. A balloon belongs to the panel where its tail ends, even if most of it lies elsewhere.
3. An inset stays with the panel that surrounds it.
4. An order that could be read two ways is always pointed out.
5. Wherever my numbers run against the layout, I'm told.
6. A box that I drew badly is reported, and never quietly left out.
7. The column fits the phone, and none of the dialogue is cut off.
