// A live set. Two feedback loops swirl against each other, under an echo of the ink that feeds them.
depth    = knob 60
swirl    = knob 128
bend     = knob 70
cutoff   = knob 150
trail    = knob 235
blend    = knob 110

breath   = sine speed=0.004
hue      = triangle speed=0.003 phase=#0055aa
wobble   = sine down=breath:1..4 speed=0.009
scan     = triangle down=6 speed=-0.012
bent     = multiply wobble bend
stripes  = sine across=7 speed=0.011 phase=bent
slant    = saw across=3 down=swirl:-4..4 speed=-0.006 phase=#002850
rings    = sine rings=depth:5..14 speed=-0.02 phase=hue
arms     = triangle arms=5 rings=swirl:-3..3 speed=0.007
plasma   = sine across=1.5 down=2.5 speed=0.005 phase=arms

r        = ramp radius
shape    = compare plasma cutoff
petals   = multiply rings arms
weave    = difference slant stripes
ink      = mix weave petals shape
hot      = key ink hue 70
spark    = multiply ink hot

near     = delay inner zoom=depth:0.7..1.1 turn=swirl:-25..25
faded    = multiply near trail
inner    = lighten faded spark

far      = delay outer frames=2 zoom=breath:1.1..0.7 turn=bend:25..-25
cooled   = subtract far #030201
dark     = key inner 0 40
outer    = mix inner cooled dark

echo     = delay ink frames=15
ghost    = multiply echo scan
edges    = multiply ghost r
layers   = mix outer inner blend
glow     = add layers edges
tint     = rgb r breath 40
screen   = mix glow tint 24

at 30 turn depth to 230 over 150
at 60 turn swirl to 255 over 120
at 90 turn bend to 220 over 200
at 120 turn cutoff to 90 over 180
at 150 turn trail to 252 over 100
at 180 turn blend to 200 over 160
at 240 turn swirl to 0 over 240
at 300 turn depth to 0 over 120
at 360 turn bend to 0 over 150
at 420 turn cutoff to 200 over 150
at 450 turn depth to 255 over 140
at 480 turn swirl to 140 over 100
