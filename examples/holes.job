machine max-feed 3000 knob-range 0 150
knob 120
N10 F1000
time 1000
N20 F500 locked
time 600
knob 0
time 400
N30 F450 locked
time 200
hold
knob 70
time 3000
resume
time 300
N20 F500
time 800
N40 F3500 locked
time 100
