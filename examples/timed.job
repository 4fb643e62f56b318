machine max-feed 3000 knob-range 0 150
time 500
N10 F1200
time 1000
knob 80
time 3000
N20 F333
time 700
hold
time 2000
knob 150
N30 F2500
time 400
N10 F2500
resume
time 250
knob 100
time 500
N20 F333
time 900
N40 F50
