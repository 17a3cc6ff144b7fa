# A diesel engine drives a pump and a fan through one gearbox, and its pulses are known.
speed engine 600 2200           # the running range, in rpm
margin 10                       # keep 10% away from each resonance

mass engine   1.8               # inertia, in kg m^2
mass wheel    0.12
mass pinion   0.01
mass pump     0.35
mass fan_gear 0                 # too light to count
mass fan      0.6

shaft coupling   engine wheel 45000   # stiffness, in N m/rad
shaft pump_shaft pinion pump  60000
shaft fan_shaft  fan_gear fan 9000

mesh wheel 61 pinion 37         # teeth
mesh wheel 61 fan_gear 73

fires engine 0 180 360 540      # four cylinders, four-stroke
torque 2 40 engine              # pulses per turn, and N m from each cylinder
torque 4 5 engine
torque 5 12 pump                # five vanes

damping 6 coupling              # percent of critical
damping 1 pump_shaft fan_shaft

limit 1600 coupling             # vibratory torque, in N m
limit 500 pump_shaft
limit 700 fan_shaft
