# Notes

## Open questions about the spec
- **What does "strains most" measure?** The spec gives shafts a stiffness but no diameter or length, so shear strain can't be worked out. The program names the shaft with the largest share of the mode's strain energy, which is the same whichever shaft the train is referred to. That needn't be the shaft that breaks first.
- **How wide is a barred range?** The spec doesn't say. It's 10% to each side of the resonant speed, unless the file sets another margin.
- **Is a weak resonance barred?** Yes. The spec gives no pulse strengths and no damping, so every pulse rate is set against every mode, even if its machine hardly moves in that mode.
- **Does direction count in a loop of gears?** Yes. Three external gears in a ring jam whatever their teeth, so they're refused as conflicting.

## Rules that must always hold
1. Gear ratios are exact. A loop of gears that conflicts, however slightly, is refused, and one that agrees is accepted.
2. Free rotation of the whole train is never counted as a resonance, and no real mode is dropped in its place, however slow.
3. Each frequency and shape is one that the train as entered really has, whichever shaft it's referred to.
4. Every running speed within the margin of a resonance is barred.
5. Barred ranges come out sorted, with overlapping ones merged, and merging bars no speed that was clear.
6. The shaft that's named for a mode is the one that strains most in it.
7. A file with a mistake in it is refused, with the reason, and never gives part of a report.
