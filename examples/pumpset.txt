# A diesel engine drives a pump and a fan through one gearbox.
speed engine 600 2200           # the running range, in rpm
margin 10                       # keep 10% away from each resonance

mass engine   1.8               # inertia, in kg m^2
mass wheel    0.12
mass pinion   0.01
mass pump     0.35
mass fan_gear 0                 # too light to count
mass fan      0.6

shaft coupling   engine wheel 45000   # stiffness, in N m/rad
shaft pump_shaft pinion pump  60000
shaft fan_shaft  fan_gear fan 9000

mesh wheel 61 pinion 37         # teeth
mesh wheel 61 fan_gear 73

pulses engine 2 4               # four cylinders, four-stroke, and the second harmonic
pulses pump 5                   # five vanes
