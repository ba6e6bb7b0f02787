# An hour of bad weather on a ring of six with two shortcuts. Try it with different seeds.
link A B
link B C 2
link C D
link D E 3
link E F
link F A 2
link A D 7
link B E 4

lose 20%
repeat 10%
delay 0s..8s
chaos 1h
settle
heal
settle
