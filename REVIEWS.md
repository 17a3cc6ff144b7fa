# Reviews

## 2027-01-07, of 04d11db

**No bug was found.**

### What was tried
- About 15,000 random trains, against a separate model in 90 digits or more. They had gears, loops, massless parts, identical branches, firing angles and steps, and values up to 44 powers of ten apart. The model checked frequencies, shapes, the named shafts, both tables of resonances, loads and barred ranges. Three of the most extreme trains differed, all by rounding: one tie right at one part in a million, and two `--shapes` twists of about 1e-12 rad that should be next to 0.
- 49,000 trains with identical or nearly identical branches. None crashed.
- Rings, stars, trees, ladders, grids and chains of up to 300 masses, most with 24 `torque` lines, and a chain of 30 with 384. The slowest took 11 seconds. A chain of 1,000 with `pulses` took 32.
- Odd steps, margins and pulse counts, the largest step and speed, odd line breaks and encodings, the same file twice, a link, a folder, a closed output, and a report piped back in. All 24 given cases pass. A `step` line with a control character in it is refused with its number, but without the word "step".

### Gaps for the owner to decide
Each is deliberate and is in README.md or NOTES.md, but could hurt a user.

1. **"No barred speeds" can be printed for a range in which a shaft is overloaded,** since loads are checked only at resonances. This train's coupling carries 236 N m at 850 rpm, or 158% of its limit. The report has no load in it and no row for the resonance at 954.93 rpm, whose margin begins at 859.43.

       speed motor 300 850
       mass motor 2
       mass pump 2
       shaft coupling motor pump 10000
       torque 1 100 motor
       damping 2 coupling
       limit 150 coupling

   With `speed motor 300 1500`, it bars 859.43 to 1050.43, and leaves 859.42 clear at 172% of the limit. With `speed motor 1060 1500`, it bars nothing, though the load is 141% at 1060 and 833% on the way up. Only the 833% is shown. Should the ends of each clear range be checked too, or the last line say what wasn't checked?
2. **`pulses` add no load.** In that train, with `speed motor 300 1500`, `limit 1300 coupling` and `pulses pump 3`, the resonance at 954.93 rpm is harmless at 96.2%, though the pump's pulses add an unknown amount there.
3. **Which way a step rounds is still open** (first in NOTES.md). It's outward, which is the safe way.

The owner has already settled these three, and they behave as README.md says:
- examples/pumpset.txt without its last line leaves 1316.80 to 1609.43 rpm clear, with no warning.
- A file with no pulses exits with 0.
- A shaft with 60% of the strain energy, entered as two halves, loses to one with 40%.
