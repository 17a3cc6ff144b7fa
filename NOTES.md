# Notes

## Open questions about the spec
- **What does "strains most" measure?** The spec gives shafts a stiffness but no diameter or length, so shear strain can't be worked out. The program names the shaft with the largest share of the mode's strain energy, which is the same whichever shaft the train is referred to. That needn't be the shaft that breaks first, and it depends on how a shaft is entered: one with 60% of the energy, entered as two halves, loses to one with 40%. Ranking by stress would need each shaft's diameter.
- **How wide is a barred range?** The spec doesn't say. It's 10% to each side of the resonant speed, unless the file sets another margin.
- **Is a weak resonance barred?** Yes. The spec gives no pulse strengths and no damping, so every pulse rate is set against every mode, even if its machine hardly moves in that mode.
- **Does direction count in a loop of gears?** Yes. Three external gears in a ring jam whatever their teeth, so they're refused as conflicting. Bevel gears, belts and chains have no word of their own, so in a loop the designer has to mark with `internal` those that keep the direction.
- **Should resonances on the way up to the running range be shown?** They aren't. A pump that runs at 1450 to 1500 rpm gets "No barred speeds", though it passes through a resonance at 955 rpm on every start. The report could list those apart from the barred speeds.
- **Should a file with no pulses be refused?** It isn't. It gets its modes and exits with 0, and only the report's last line says that no speeds were checked, which a script would miss.
- **Should a file have to mark its end?** It doesn't. The example without its last line is still a train, and its report leaves 1316.80 to 1609.43 rpm clear with no warning. A required last line would catch a file that's cut short.

## Rules that must always hold
1. Gear ratios are exact. A loop of gears that conflicts, however slightly, is refused, and one that agrees is accepted.
2. Free rotation of the whole train is never counted as a resonance, and no real mode is dropped in its place, however slow.
3. Each frequency and shape is one that the train as entered really has, whichever shaft it's referred to.
4. Every running speed within the margin of a resonance is barred.
5. Barred ranges come out sorted, with overlapping ones merged, and merging bars no speed that was clear.
6. The shaft that's named for a mode is the one that strains most in it.
7. A file with a mistake in it is refused, with the reason, and never gives part of a report.

## Other rules
- A barred range includes both ends. They're rounded outward to 0.01 rpm, and cut off at the running range. For a very slow machine, refer the train to a faster shaft.
- A resonance just outside the running range is listed if its margin reaches in. To see those that are passed on the way up, set the low speed to 0.
- Lines end in LF or CR LF. A comment that goes on past any other line break, or any control character but a tab, is refused, since it could hide a statement.
- A pulse count that's given twice for one mass counts once.
- Shafts whose shares of the strain energy agree to one part in a million are all named.
- Modes whose frequencies agree that closely can blend, so each shaft is judged by the blend that's worst for it. `--shapes` shows one possible set of shapes for them. Two modes may each blend with a third and not with each other.
- Gear teeth don't give, and every gear's axis is fixed. Nothing can be tied to the ground.
- A shaft whose two ends are tied together by gears is accepted, and never twists.
- Some mass has to have inertia, and no shaft or mesh may join a mass to itself. Two masses, or two shafts, can't share a name.
- Inertias other than 0, stiffnesses, pulse counts and the sizes of speed ratios run from 1e-30 to 1e30, and so do inertias and stiffnesses once they're referred. That keeps the arithmetic from overflowing.
- A speed has at most two decimal places. Its count of hundredths, like a count of teeth, has to fit in a signed 64-bit integer.
