// The tunnel, with the length of its echo on a knob. Edit lag's level as it plays: the echo already
// holds the older pictures, so it doesn't go black.
lag    = knob 0
depth  = knob 110
twist  = sine speed=0.002 phase=20

x      = triangle across=1
y      = triangle down=1
inset  = darken x y
border = compare 12 inset
ink    = sine speed=0.017 phase=#0055aa

echo   = delay screen frames=lag:2..12 zoom=depth:0.96..0.84 turn=twist:-6..6
faded  = multiply echo 250
screen = mix faded ink border

at 200 turn depth to 255 over 120
at 400 turn depth to 40 over 120
