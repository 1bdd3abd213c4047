# What's true of every possible pass. Speeds are in km/h, and accelerations in m/s².
moving forward: speed > 0
top speed: speed <= 130
steady: abs(acceleration) <= 3
