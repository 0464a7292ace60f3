// A border changes color, and each frame shrinks inside the next, to make a twisting tunnel.
depth  = knob 110
twist  = sine speed=0.002 phase=20

x      = triangle across=1
y      = triangle down=1
inset  = darken x y
border = compare 12 inset
ink    = sine speed=0.017 phase=#0055aa

echo   = delay screen frames=2 zoom=depth:0.96..0.84 turn=twist:-6..6
faded  = multiply echo 250
screen = mix faded ink border

at 200 turn depth to 255 over 120
at 400 turn depth to 40 over 120
