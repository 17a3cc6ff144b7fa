# An engine drives a pump, and a ring on a rubber mount damps the coupling's resonance.
speed engine 600 1500

mass engine 2
mass pump   2
mass ring   0.1

shaft coupling engine pump 10000
shaft rubber   engine ring 900

torque 1 100 engine

damping 1  coupling
damping 25 rubber

limit 400 coupling rubber
