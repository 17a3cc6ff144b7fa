# Notes

## Open questions about the spec
None.

## Rules that must always hold
1. Gear ratios are exact. A loop of gears that conflicts, however slightly, is refused, and one that agrees is accepted.
2. Free rotation of the whole train is never counted as a resonance, and no real mode is dropped in its place, however slow.
3. Each frequency and shape is one that the train as entered really has, whichever shaft it's referred to.
4. Every running speed within the margin of a resonance is barred.
5. Barred ranges come out sorted, with overlapping ones merged, and merging bars no speed that was clear.
6. The shaft that's named for a mode is the one that strains most in it.
7. A file with a mistake in it is refused, with the reason, and never gives part of a report.
8. Every resonance that the train meets between rest and the top of its running range is shown, as passed on the way up, under Resonances, or both.
9. The table of passed resonances has only real ones below the running range, each once, and never the free rotation.
10. Being passed bars nothing.

## Other rules
- A barred range includes both ends. They're rounded outward to 0.01 rpm, and cut off at the running range. For a very slow machine, refer the train to a faster shaft.
- A resonance just outside the running range is listed under Resonances if its margin reaches in.
- A resonance is passed if its own speed, before any rounding, is below the low speed. So one at 954.9297 rpm is passed on the way up to 954.93, though the two print alike. Above 7e13 rpm, where a float can't tell hundredths apart, one at the low speed also counts as passed if rounding puts its whole margin below the range.
- Both tables of resonances come slowest first. Ties go by mode, and then by the order of the pulses in the file.
- Lines end in LF or CR LF. A comment that goes on past any other line break, or any control character but a tab, is refused, since it could hide a statement.
- A pulse count that's given twice for one mass counts once.
- Shafts whose shares of the strain energy agree to one part in a million are all named.
- Modes whose frequencies agree that closely can blend, so each shaft is judged by the blend that's worst for it. `--shapes` shows one possible set of shapes for them. Two modes may each blend with a third and not with each other.
- Gear teeth don't give, and every gear's axis is fixed. Nothing can be tied to the ground.
- A shaft whose two ends are tied together by gears is accepted, and never twists.
- Some mass has to have inertia, and no shaft or mesh may join a mass to itself. Two masses, or two shafts, can't share a name.
- Inertias other than 0, stiffnesses, pulse counts and the sizes of speed ratios run from 1e-30 to 1e30, and so do inertias and stiffnesses once they're referred. That keeps the arithmetic from overflowing.
- A speed has at most two decimal places. Its count of hundredths, like a count of teeth, has to fit in a signed 64-bit integer.
