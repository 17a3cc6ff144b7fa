# Drivetrain Resonance Finder

An engine that drives a pump through gears can break a shaft, by twisting it at one of the train's natural frequencies. This command is for the designer of such a train. You describe its masses, shafts and gears, and the pulses that its machines make. It finds the train's twisting modes, and lists the running speeds to avoid.

## A first run

This is [examples/pumpset.txt](examples/pumpset.txt):

    # A diesel engine drives a pump and a fan through one gearbox.
    speed engine 600 2200           # the running range, in rpm
    margin 10                       # keep 10% away from each resonance

    mass engine   1.8               # inertia, in kg m^2
    mass wheel    0.12
    mass pinion   0.01
    mass pump     0.35
    mass fan_gear 0                 # too light to count
    mass fan      0.6

    shaft coupling   engine wheel 45000   # stiffness, in N m/rad
    shaft pump_shaft pinion pump  60000
    shaft fan_shaft  fan_gear fan 9000

    mesh wheel 61 pinion 37         # teeth
    mesh wheel 61 fan_gear 73

    pulses engine 2 4               # four cylinders, four-stroke, and the second harmonic
    pulses pump 5                   # five vanes

Build the command, and run it on that file:

    stet build -o tmp/resonance
    tmp/resonance examples/pumpset.txt

It prints:

    Masses, referred to engine
      mass      speed ratio  inertia (kg m^2)
      engine              1               1.8
      wheel               1              0.12
      pinion         -61/37         0.0271804
      pump           -61/37          0.951315
      fan_gear       -61/73                 0
      fan            -61/73          0.418953

    Shafts, referred to engine
      shaft       stiffness (N m/rad)
      coupling                  45000
      pump_shaft               163083
      fan_shaft               6284.29

    Modes
      mode       Hz  strains most
         1  20.1399  fan_shaft (91.6% of the strain energy)
         2  37.9065  coupling (73.6% of the strain energy)
         3  201.013  pump_shaft (79.5% of the strain energy)

    Passed on the way up to 600.00 rpm, by the speed of engine
         rpm  mode  pulses from  per turn
      146.59     1  pump                5
      275.91     2  pump                5
      302.10     1  engine              4
      568.60     2  engine              4

    Resonances, by the speed of engine
          rpm  mode  pulses from  per turn  bars
       568.60     2  engine              4  600.00 to 625.46
       604.20     1  engine              2  600.00 to 664.62
      1137.19     2  engine              2  1023.47 to 1250.92
      1463.11     3  pump                5  1316.80 to 1609.43

    Barred speeds of engine from 600.00 to 2200.00 rpm, with a margin of 10%
       600.00  to   664.62  modes 1, 2
      1023.47  to  1250.92  mode 2
      1316.80  to  1609.43  mode 3

The last table is the answer: don't run the engine in those three ranges. The tables above it show where they come from.

- **Masses** and **Shafts** give the train as the engine feels it through the gears, which is called *referring* it to the engine.
- **Modes** are the ways in which the train can vibrate. Each has a natural frequency, and a shaft that strains most.
- **Passed on the way up** lists the resonances below the running range. A *resonance* is a speed at which a machine's pulses have a mode's frequency. The train goes through these on each start and stop, so don't let it linger there.
- **Resonances** lists those in or near the running range. Each bars the running speeds within its *margin*, which is 10% on each side here.

## The file

Write one statement on each line, in any order. A name is one word, and `#` begins a comment.

| Statement | Meaning |
|-|-|
| `mass NAME INERTIA` | A rotating mass or a gear, in kg m². Use 0 for one that's too light to count. |
| `shaft NAME MASS MASS STIFFNESS` | A shaft or a coupling between two masses, in N m/rad. |
| `mesh MASS TEETH MASS TEETH` | Two gears in mesh, which turn opposite ways. End the line with `internal` if they turn the same way, as a ring gear and its pinion do. |
| `pulses MASS PER_TURN...` | How many pulses a machine makes in one of its own turns, such as `2` or `0.5`. List each harmonic that matters. |
| `torque PER_TURN SIZE MASS...` | Pulses of known strength. Each cylinder on each of these masses gets a sinusoidal torque with an amplitude of SIZE N m. The masses must have the same speed ratio, sign included. Every line counts, even a repeat. |
| `fires MASS DEGREES...` | The firing angle of each cylinder on a mass, from 0 to 720. A cylinder lags in phase by PER_TURN × DEGREES. Without this line, a mass has one cylinder, at 0. In a file with a `torque` line, one of those has to name this mass. |
| `damping PERCENT SHAFT...` | These shafts' damping, from 0.1 to 25 percent of critical. In vibration, a stiffness k acts as k × (1 + 2i × PERCENT/100). Modes and resonant speeds stay undamped. |
| `limit TORQUE SHAFT...` | The vibratory torque that each of these shafts may carry, in N m. |
| `speed MASS LOW HIGH` | The mass that everything is referred to, and its running range in rpm. This line is required. |
| `margin PERCENT` | How far to keep from a resonant speed, on each side. It's 10% unless the file sets another. |
| `step RPM` | Give the barred speeds in multiples of this, which is above 0 and has at most two decimal places (see [Round figures](#round-figures)). |

Enter each part's own values, not referred ones. The train has to be in one piece. It may have loops, if their ratios agree in size and direction. Since direction counts, mark a belt, a chain or a pair of bevel gears as `internal` if it keeps the direction.

In a file with a `torque` line, every shaft needs one damping and one limit. PER_TURN, SIZE and TORQUE run from 1e-30 to 1e30.

A file with no `pulses` or `torque` lines is accepted, so that you can see the modes first. Its report ends by saying that no speeds were checked.

A file needn't mark its end. One that's cut short is taken as whole if what's left makes a train, and any pulses that it lost bar nothing and add no load.

## Loads

The strength of `pulses` isn't known, so they always bar their speeds, however little their machine moves in the mode. Where you know it, write `torque` lines in their place, and give each shaft a `damping` and a `limit`. A resonance then bars its margin only if it overloads a shaft, and is otherwise *harmless*.

[examples/loaded_pumpset.txt](examples/loaded_pumpset.txt) is the same pump set with known torques. Its report ends:

    Resonances, by the speed of engine
          rpm  mode  pulses from  per turn  shaft       load (N m)  own part (N m)  of limit  bars
       568.60     2  engine              4  fan_shaft      260.186         8.87219     37.2%  nothing
       604.20     1  engine              2  fan_shaft      1094.84         1090.08    156.4%  600.00 to 664.62
      1137.19     2  engine              2  pump_shaft     343.056         339.477     68.6%  nothing
      1463.11     3  pump                5  pump_shaft     76.5453         26.9656     15.3%  nothing

    Highest loads at those resonances
      shaft       load (N m)  of limit      rpm
      coupling       778.655     48.7%   604.20
      pump_shaft     343.056     68.6%  1137.19
      fan_shaft      1094.84    156.4%   604.20

    Barred speeds of engine from 600.00 to 2200.00 rpm, with a margin of 10%
      600.00  to  664.62  mode 1

Each resonance of a `torque` line is judged at its own speed, even if that's outside the running range. There each line alone sets the whole damped train in steady vibration. Its part of a shaft's load is the shaft's stiffness times the amplitude of its real twist. The load is the sum of all lines' parts, as if they peaked together. The resonance bars its margin just when some shaft's load reaches its limit.

A row gives the shaft with the highest share of its limit, its load, and the part of that from the row's own line. `pulses` add no load, and their rows have `-` there. "Highest loads" covers the `torque` rows under "Resonances", and not those that are only passed.

- **Strengths don't vary with speed.** A line has the same SIZE at every speed, so enter the largest that it has.
- **Speeds below the running range are checked only at resonances.** An overload that's only passed bars nothing, so read that table too.
- Loads, limits and shares that agree to one part in a million are equal. On a tie, the first shaft in the file is named, and the slowest speed.
- A load or a part below a billionth of its shaft's limit counts as 0. Where torques cancel, as in a balanced engine, rounding leaves about 1e-16 of their size, which only shows if a limit is tens of thousands of times smaller than they are.

## Overloads away from a resonance

A shaft can be overloaded outside a margin, or between two harmless resonances. So in a file with a `torque` line, the running speeds are judged too, in whole hundredths of an rpm from 0.01 up. Each run of overloaded speeds is a *stretch*, whichever shafts it overloads. It bars from 0.01 rpm below its first speed to 0.01 above its last, cut off at the running range, and gets no margin.

[examples/tuned_damper.txt](examples/tuned_damper.txt) is a train with a tuned damper, whose two resonances are both harmless. Its report ends:

    Overloads that bar further speeds of engine
      shaft     of limit  bars
      coupling    175.6%  889.80 to 998.24

    Barred speeds of engine from 600.00 to 1500.00 rpm, with a margin of 10%
      889.80  to  998.24  overload

A row gives the shaft that reaches the highest share of its limit in the stretch, and that share. A stretch is listed whole, unless resonances already bar all that it does. In the last table, a range names the modes whose resonances bar in it, or reads `overload` if there are none.

The program doesn't try every hundredth, and the search has two limits:
- It may overlook a stretch that never passes 100.1% of a limit.
- It bars a clear gap that's narrower than 0.1% of its speed, and lists the stretches on either side as one.

## Round figures

A plate or a governor has no use for 1023.47 rpm. With the line `step 25` added to examples/pumpset.txt, its report ends:

    Barred speeds of engine from 600.00 to 2200.00 rpm, with a margin of 10%, in steps of 25.00 rpm
       600.00  to   675.00  modes 1, 2
      1000.00  to  1275.00  mode 2
      1300.00  to  1625.00  mode 3

Each end is rounded **outward** to a multiple of the step, counted from 0 rpm, so no barred speed becomes clear. Ranges that then overlap or touch are merged. They're still cut off at the running range, whose own ends needn't be multiples. The rest of the report is unchanged, so the `bars` column still shows each margin to 0.01 rpm.

## Finer points of the report

- Being passed bars nothing. But a passed resonance whose margin reaches into the running range is under "Resonances" too, with the speeds that it bars, and so is one just above the range.
- A table with no rows is left out.
- "Strains most" names the shaft with the largest share of the mode's strain energy, among the shafts as they're entered. It isn't stress, so that needn't be the shaft that breaks first. A shaft that's entered in pieces is judged piece by piece: one with 60% of the energy, entered as two halves, loses to one with 40%.
- `--shapes` adds each mode's shape, with each shaft's twist and torque. A shape is scaled so that its largest referred angle is 1 rad. How far the train really swings depends on damping and on the strength of the pulses, which a shape leaves out. Where modes are only a few parts in a million apart, the last digits of their twists and torques may be rounding.

## Running it

    tmp/resonance [--shapes] FILE

Give `-` for FILE to read standard input. The exit code is 0 for a report, 1 if the train is refused, 2 for a wrong command line or a file that can't be read, and 3 if the report can't be written. **Exit code 0 means that there's a report, and never that the speeds are safe.**

There's no limit on the number of masses, but the time grows as its cube. Loads take longer, the more resonances there are and the less damping. These are rough times for long chains of masses:

| Masses | `torque` lines | Resonances with loads | Time |
|-:|-:|-|-:|
| 300 | none | | 0.5 s |
| 300 | 24 | 100 | 1 s |
| 300 | 24 | all 7,176 | 5 s |
| 300 | 24 | all 7,176, with the least damping | 15 s |
| 1,000 | none | | 25 s |
| 1,000 | 24 | all 23,976 | 70 s |

## What's proved, and what's tested

The bookkeeping is proved, and the physics is only tested. That is, given the frequencies and loads that the program works out, it's proved to list the right resonances and bar the right margins. **The proofs take these on trust:** reading the file, working out the frequencies, shapes and loads, the floating-point arithmetic that gives a resonance's speed and its margin's ends, the search for stretches, and writing the results as text. They hold for every run that gives a report, and don't rule out a crash.

Most of the tests use random trains of up to nine masses, with loops of shafts and of gears.

### The train is the one that you entered

**Proved.** Gear ratios are exact, none is 0, and that of the mass on the `speed` line is 1. Each inertia and stiffness is referred by the square of its speed ratio, and no inertia is rounded away to 0. Masses move as one body just when a chain of meshes joins them. In a file with a `torque` line, every mass that was read with firing angles is named by one.

**Checked on every run.** The speed ratios agree with every shaft and every pair of gears, so a loop that conflicts is never accepted. It's proved that this check is exact, that it misses no shaft or mesh, and that the report is given the ratios that passed it.

**Only tested.** A loop that agrees is accepted. The file is read rightly, and its other mistakes are refused, in a fixed order. Mistakes are tested on fixed examples, and damaged files only for not crashing.

### The modes are right

**Proved.** There's one mode fewer than there are bodies with inertia. A mode is said to blend with just those others whose frequencies agree with its own to one part in a million.

**Checked on every run.** Every frequency is finite and above 0. If one weren't, the program would crash and print no report.

**Only tested.** Frequencies are right to one part in 10¹², none is missed, and the mode that's left out is the free rotation. They're compared with an exact count, on values that span up to 56 powers of ten, and more roughly with textbook formulas for up to 400 masses. Shapes obey Newton's law in the real, geared train. On trains without gears or loops, that's also tested for each mass at its own scale, however light it is, apart from modes that blend. The shaft that's named has the largest share of the strain energy, also where modes share a frequency.

### No resonance is missed

**Proved.** Every mode is set against every pulse rate. If a resonance's margin reaches into the running range, it's listed under "Resonances" with just that part of its margin, even if it's harmless. Every resonance below the running range is listed as passed, just once, and each row there has its speed or its whole margin below the range. Every row of both tables is a real resonance, at its own speed. None falls between the tables: if its margin holds any speed from rest to the top of the running range, it's in at least one.

**Only tested.** The rows come in the right order. A resonance that isn't itself below the range only counts as passed above 7e13 rpm, where rounding can move its margin.

### Overloads are found

**Proved.** A resonance is harmless just when it's from a `torque` line, and no shaft's load reaches its limit there, to one part in a million. Every listed stretch holds a real overload: at some running speed that it bars, a shaft's load reaches its limit, to the same tolerance. A file with no `torque` line has no stretches.

**Only tested.** Loads are those of the real, geared train, whichever mass it's referred to. They're compared with exact arithmetic, to one part in 10⁷ for each shaft, on values that span up to 54 powers of ten, with massless parts, firing angles and modes that blend. The shaft that a row names, its own part, the highest loads and the billionth below which a part is 0 are tested too.

**It's also only tested that no clear running speed takes a shaft beyond 100.1% of its limit.** The search estimates how sharply the loads can bend between the speeds that it tries. It's compared with trying every hundredth, over ranges of 20 rpm with limits just under peaks and just over dips. So are each stretch's ends, its shaft and its share. Which stretches are left out of their table is tested on fixed examples. The loads and stretches of a chain of 300 are spot-checked against a textbook formula.

### The right speeds are barred

**Proved.** A running speed is barred if it's within the margin of a resonance that isn't harmless, or if a listed stretch bars it. Without a step, no other speed is. The ranges are sorted and within the running range, and no two overlap or touch. A step leaves no barred speed clear, and bars no more than rounding each end outward does. Every end is then a multiple of the step, or an end of the running range. The modes that are picked for a range are just those that bar some speed in it, in order and each once.

**Only tested.** With only `pulses` and no step, every running speed within a margin is barred, and none that's more than 0.01 rpm outside one. That test starts from the speed and works out its pulses, so it doesn't share the proof's formula. The report gives each range its own pick of modes. A step changes nothing above the last table, which is compared with a slow model of rounding and merging.

### The report says what was found

**Proved.** When the command is given a train and exits with 0, its output is the report on those results, and nothing else. A train that's refused exits with 1, and gets no part of a report.

**Only tested.** The text shows the results rightly. Each printed table is read back and compared with the train, and the printed loads with exact arithmetic.

## Changing it

Start at `analyze` in src/analysis.stet. It takes a file through every step, and its claims are grouped by the rules in [NOTES.md](NOTES.md). src/checks.stet says which refusal comes first. Each module's tests are beside it, those of whole reports are in src/command/, and the scripts in test/ try the largest trains. To check a change, run:

    stet prove --thorough
    stet test --thorough --scripts
