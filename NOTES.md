# Notes

## Open questions
- **Is a flat stretch stable?** The spec says that an equilibrium is stable exactly when cooling rises there, so an interval is reported as not stable, even if cooling rises on both sides of it.
- **What does "rises there" mean at one of the curve's own points?** We ask that cooling rises on both sides, so a peak or a dip that just touches the load is not stable. At either end of the curve, the one measured side decides, and nothing is assumed beyond it.
- **Does an edit change the file?** The spec doesn't say. We save an edit when the engineer confirms it, since the tuning would otherwise be lost on leaving.

## Rules that must always hold
1. Every temperature that I'm given has cooling exactly equal to my load, on the straight line between its two neighboring points.
2. No steady temperature is missed, and a flat stretch that matches my load is given whole.
3. An equilibrium is called stable exactly when cooling rises with temperature there.
4. No equilibrium is listed twice, and my load is flagged exactly when it has several separate ones.
5. A curve whose temperatures don't strictly increase is never used, and my previous curve stays in use.
6. My curve and its file are replaced only after I say yes.
