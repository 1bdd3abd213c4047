# What's true of every possible pass. Speeds are in km/h, accelerations in m/s²,
# and temperatures in °C.
moving forward: speed > 0
top speed: speed <= 130
steady: abs(acceleration) <= 3
coldest: temperature >= -20
warmest: temperature <= 45
