// Colored stripes, bent by a wave that runs down the screen, and cut by drifting bars.
bend    = knob 90
breath  = sine speed=0.003

wobble  = sine down=breath:1..3 speed=0.008
bent    = multiply wobble bend
x       = saw across=5 speed=-0.01 phase=bent
warm    = sine phase=x
stripes = mix #2a0860 #ff9420 warm

bars    = triangle down=4 speed=-0.004
cut     = compare bars warm
cool    = mix #001838 #20f0d0 bars
screen  = mix stripes cool cut

at 120 turn bend to 255 over 180
at 420 turn bend to 20 over 120
