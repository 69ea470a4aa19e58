[car]
fuel_kg = 70

[weather]
rain_mm = 0
