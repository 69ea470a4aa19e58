# Paths here start from this file's folder.
base base
link track
writes history.txt
run ./simulate

option tires=slick
option tires=wet
  replace tires.txt = options/wet.txt

option fuel=light
  set race.ini: [car] fuel_kg = 40
option fuel=heavy
  set race.ini: [car] fuel_kg = 100

option weather=dry
option weather=rain
  set race.ini: [weather] rain_mm = 6

forbid tires=slick weather=rain
