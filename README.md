# Drivetrain Resonance Finder

A command that finds the twisting vibration modes of a branched, geared drivetrain, and lists the running speeds to avoid. It refers everything to one shaft, solves for frequencies and mode shapes, and finds where each machine's pulses meet them.

    stet build -o tmp/resonance
    tmp/resonance examples/pumpset.txt
    tmp/resonance --shapes examples/pumpset.txt

The report for [the example](examples/pumpset.txt) begins with the referred masses and shafts, and ends:

    Modes
      mode       Hz  strains most
         1  20.1399  fan_shaft (91.6% of the strain energy)
         2  37.9065  coupling (73.6% of the strain energy)
         3  201.013  pump_shaft (79.5% of the strain energy)

    Resonances, by the speed of engine
          rpm  mode  pulses from  per turn  bars
       568.60     2  engine              4  600.00 to 625.46
       604.20     1  engine              2  600.00 to 664.62
      1137.19     2  engine              2  1023.47 to 1250.92
      1463.11     3  pump                5  1316.80 to 1609.43

    Barred speeds of engine from 600.00 to 2200.00 rpm, with a margin of 10%
       600.00  to   664.62  modes 1, 2
      1023.47  to  1250.92  mode 2
      1316.80  to  1609.43  mode 3

`--shapes` adds each mode's shape, with each shaft's twist and torque. A shape is scaled so that its largest referred angle is 1 rad. How far the train really swings depends on damping and on the strength of the pulses, which aren't modeled.

Give `-` to read standard input. The exit code is 0 for a report, 1 if the train is refused, 2 for a wrong command line or a file that can't be read, and 3 if the report can't be written.

## The file

Write one statement on each line, in any order. A name is one word, and `#` begins a comment.

| Statement | Meaning |
|-|-|
| `mass NAME INERTIA` | A rotating mass or a gear, in kg m². Use 0 for one that's too light to count. |
| `shaft NAME MASS MASS STIFFNESS` | A shaft or a coupling between two masses, in N m/rad. |
| `mesh MASS TEETH MASS TEETH` | Two gears in mesh, which turn opposite ways. End the line with `internal` if they turn the same way, as a ring gear and its pinion do. |
| `pulses MASS PER_TURN...` | How many pulses a machine makes in one of its own turns, such as `2` or `0.5`. List each harmonic that matters. |
| `speed MASS LOW HIGH` | The mass that everything is referred to, and its running range in rpm. This line is required. |
| `margin PERCENT` | How far to keep from a resonant speed, on each side. The default is 10. |

Enter each part's own values, not referred ones. The train has to be in one piece. It may have loops, if their ratios agree in size and direction.

There's no limit on the number of masses, but the time grows as its cube: 300 take half a second, and 1,000 about 25 seconds.

## What's proved, and what's tested

Proved, for every run that gives a report:
- Barred ranges are sorted, and no two overlap or touch. Together they bar exactly the speeds that the listed resonances bar, and those are all in the running range.
- Scaling a gear ratio and comparing two are exact, and no ratio is 0.
- There's one mode fewer than there are bodies with inertia, where gears in mesh count as one body. Grouping the gears into bodies, and that the mode left out is the free rotation, are only tested.

Checked on every run, with a proof that the check is exact and misses no shaft or mesh:
- The speed ratios agree with every shaft and every pair of gears, so a loop that conflicts is never accepted.

Only tested:
- A loop that agrees is accepted.
- Frequencies are right to one part in 10¹², none is missed, and free rotation isn't among them. They're compared with an exact count on random trains, whose values span up to 56 powers of ten, and with textbook formulas.
- Shapes obey Newton's law in the real, geared train.
- The shaft that's named has the largest share of the strain energy.
- Every running speed within the margin of a resonance is barred, and none that's more than 0.01 rpm outside one.
- Reading the file, and laying out the report.
