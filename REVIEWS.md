# Reviews

## 2027-01-07, of 04d11db

**No bug was found.**

### What was tried
- About 15,000 random trains, against a separate model in 90 digits or more. They had gears, loops, massless parts, identical branches, firing angles and steps, and values up to 44 powers of ten apart. The model checked frequencies, shapes, the named shafts, both tables of resonances, loads and barred ranges. Three of the most extreme trains differed, all by rounding: one tie right at one part in a million, and two `--shapes` twists of about 1e-12 rad that should be next to 0.
- 49,000 trains with identical or nearly identical branches. None crashed.
- Rings, stars, trees, ladders, grids and chains of up to 300 masses, most with 24 `torque` lines, and a chain of 30 with 384. The slowest took 11 seconds. A chain of 1,000 with `pulses` took 32.
- Odd steps, margins and pulse counts, the largest step and speed, odd line breaks and encodings, the same file twice, a link, a folder, a closed output, and a report piped back in. All 24 given cases pass. A `step` line with a control character in it is refused with its number, but without the word "step".

### Gaps for the owner to decide
Each is deliberate and is in README.md or NOTES.md, but could hurt a user.

1. **"No barred speeds" can be printed for a range in which a shaft is overloaded,** since loads are checked only at resonances. This train's coupling carries 236 N m at 850 rpm, or 158% of its limit. The report has no load in it and no row for the resonance at 954.93 rpm, whose margin begins at 859.43.

       speed motor 300 850
       mass motor 2
       mass pump 2
       shaft coupling motor pump 10000
       torque 1 100 motor
       damping 2 coupling
       limit 150 coupling

   With `speed motor 300 1500`, it bars 859.43 to 1050.43, and leaves 859.42 clear at 172% of the limit. With `speed motor 1060 1500`, it bars nothing, though the load is 141% at 1060 and 833% on the way up. Only the 833% is shown. Should the ends of each clear range be checked too, or the last line say what wasn't checked?
2. **`pulses` add no load.** In that train, with `speed motor 300 1500`, `limit 1300 coupling` and `pulses pump 3`, the resonance at 954.93 rpm is harmless at 96.2%, though the pump's pulses add an unknown amount there.
3. **Which way a step rounds is still open** (first in NOTES.md). It's outward, which is the safe way.

The owner has already settled these three, and they behave as README.md says:
- examples/pumpset.txt without its last line leaves 1316.80 to 1609.43 rpm clear, with no warning.
- A file with no pulses exits with 0.
- A shaft with 60% of the strain energy, entered as two halves, loses to one with 40%.

## 2027-01-07, second review, of b2c494a

**No bug was found.** This looked where the review above didn't.

### What was tried
- 441 ship-like trains of 10 to 51 masses, against a separate model in 40 digits. They had up to three identical in-line or V engines, dampers, power take-offs, gear loops and steps, with the lines shuffled and any mass as the reference. Frequencies, the named shafts, about 16,900 rows of loads, the highest loads, and the barred ranges with their modes all agreed.
- 6,000 trains with gear loops, against exact fractions. Just the 2,315 that conflict were refused, whether by direction or by about one part in 10¹⁷. Each refusal's lines made a loop that really conflicts.
- 47 ways to write a number, in each of 11 fields, and 21 odd names, such as keywords, other scripts and invisible characters. Both examples cut at every byte. Odd command lines and file names, a pipe that pauses, a closed input and a full disk. Nothing crashed or was misread.
- Uneven trains of 1,000 masses (tapered, random, a drill string, mistuned blades) took up to 30 seconds, also with `--shapes`. These took under 7 each: 5,000 masses that are nearly all massless, 3,000 gears, 1,000 pulse counts, and a massless hub with 300 driven branches. Their answers weren't checked.
- The slowest was a chain of 100 masses with three `torque` lines on each, at 84 seconds for about 29,000 rows at under 300 different speeds. That wasn't counted as a bug, since a real file would name those masses together on three lines.

### More gaps for the owner to decide
Both follow README.md, but could hurt a user.

1. **With a well-damped tuned damper, the real peak lies between two harmless resonances, and isn't seen.** This is a worse case of gap 1 above, and checking the ends of each clear range wouldn't catch it.

       speed engine 600 1500
       mass engine 2
       mass pump 2
       mass ring 0.1
       shaft coupling engine pump 10000
       shaft rubber engine ring 900
       torque 1 100 engine
       damping 1 coupling
       damping 25 rubber
       limit 400 coupling rubber

   The report gives the coupling 74.8% of its limit at 864.73 rpm and 83.9% at 1012.86, and says "No barred speeds". But it peaks at 944 rpm, inside both margins, with **702 N m, or 176% of its limit**. To see that, add `torque 0.916023 1e-20 engine`, which only makes the program look there. With a rubber of 1000 N m/rad and 15% damping, the peak is still 30% above the highest load that's shown. Should a resonance be judged by the highest load within its margin?
2. **A `fires` line on a mass that no `torque` line names is ignored, with no warning.** In examples/loaded_pumpset.txt, change `fires engine` to `fires wheel`, or delete that line. The engine then has one cylinder, the fan shaft's 156.4% becomes 39.2%, and the report says "No barred speeds". It never shows how many cylinders were counted. Should it, or should a file with torques be refused for such a line?
