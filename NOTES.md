# Notes

## Rules that must always hold
1. **Ratios.** Gear ratios are exact. A loop of gears that conflicts, however slightly, is refused, and one that agrees is accepted.
2. **Free rotation.** Free rotation of the whole train is never counted as a resonance, and no real mode is dropped in its place, however slow.
3. **The real train.** Each frequency, shape and load is one that the geared train as entered really has, whichever mass it's referred to, also with massless parts, loops and modes that blend.
4. **Strain.** The shaft that's named for a mode is the one that strains most in it.
5. **Resonances.** Every resonance that the train meets between rest and the top of its running range is shown, harmless or not: as passed on the way up, under Resonances, or both. The passed ones are real, below the running range and listed once each, and being passed bars nothing.
6. **Margins.** Every running speed within the margin of a resonance is barred, if the resonance comes from `pulses` or overloads any shaft. A harmless one doesn't bar its margin.
7. **Overloads.** At a running speed that isn't barred, the `torque` lines never take a shaft beyond 100.1% of its limit. Every stretch that's listed holds a real overload.
8. **Ranges.** Barred ranges come out sorted, with overlapping ones merged, also where a step made them meet, and merging bars no speed that was clear. With a step, every end is a multiple of it, or an end of the running range.
9. **Refusals.** A file with a mistake in it is refused, with the reason, and never gives part of a report. In a file with a `torque` line, firing angles are never silently ignored.

## Other rules

### The file
- Lines end in LF or CR LF. A comment that goes on past any other line break, or any control character but a tab, is refused, since it could hide a statement.
- Some mass has to have inertia, and no shaft or mesh may join a mass to itself. Two masses, or two shafts, can't share a name.
- Inertias other than 0, stiffnesses, pulse counts and the sizes of speed ratios run from 1e-30 to 1e30, and so do inertias and stiffnesses once they're referred. That keeps the arithmetic from overflowing.
- A speed has at most two decimal places. The count of hundredths in a speed or a step, like a count of teeth, has to fit in a signed 64-bit integer.
- A pulse count that `pulses` gives twice for one mass counts once. A `torque` line with the same count has its own rows.
- `fires`, `damping` and `limit` lines are checked even in a file with no `torque` line, where they change nothing. Two cylinders may fire at the same angle.
- A `fires` line that no `torque` line uses is only refused if the file has no other mistake. If there are several, the first is named.

### The train and its modes
- Gear teeth don't give, and every gear's axis is fixed. Nothing can be tied to the ground.
- A shaft whose two ends are tied together by gears is accepted, and never twists. Its load is 0, but it needs a damping and a limit like any other.
- Shafts whose shares of the strain energy agree to one part in a million are all named.
- Modes whose frequencies agree that closely can blend, so each shaft is judged by the blend that's worst for it. `--shapes` shows one possible set of shapes for them. Two modes may each blend with a third and not with each other.

### Resonances and loads
- A resonance is passed if its own speed, before any rounding, is below the low speed. So one at 954.9297 rpm is passed on the way up to 954.93, though the two print alike. Above 7e13 rpm, where a float can't tell hundredths apart, one at the low speed also counts as passed if rounding puts its whole margin below the range.
- Both tables of resonances come slowest first. Ties go by mode, and then by the order of the `pulses` and `torque` lines in the file. Speeds that agree to one part in 10¹² tie. In a run of close speeds, that's measured from the slowest.
- A part that agrees with a billionth of its shaft's limit to one part in a million isn't below it, and so counts. A part that counts as 0 adds nothing to its shaft's load.
- A shaft ties for the highest share, or a row for the highest load, if it agrees with the very highest. The figures that are printed are those of the shaft or row that wins the tie.

### Barred speeds
- A barred range includes both ends. A margin's ends are rounded outward to 0.01 rpm, so for a very slow machine, refer the train to a faster shaft.
- A stretch is left out of its table only if resonances bar all that it does, its extra 0.01 rpm on each side included, in one unbroken range. So it's still listed if its first overloaded speed is the very end of a margin, or if it spans margins that end at 900.00 and begin at 900.01.
- Only running speeds count toward a stretch, so its share is the highest within the running range, and overloads that stop just short of the range bar nothing.
- A step only widens ranges that are barred without it. A margin that's wholly outside the running range isn't rounded into it.
- A range that a step or a stretch takes over a harmless resonance doesn't gain its mode.
