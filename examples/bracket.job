machine max-feed 3000 knob-range 0 150
N10 F1200
knob 80     # chatter
N20 F333
hold
knob 75
resume
N30 F2500
knob 150
