# Drivetrain Resonance Finder

A command that finds the twisting vibration modes of a branched, geared drivetrain, and lists the running speeds to avoid.
