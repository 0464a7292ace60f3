// Spokes show only outside a circle, which a key cuts from the radius ramp. Inside it, the last
// frame is shrunk and turned, so the spokes wind in toward the middle.
curl   = knob 220

r      = ramp radius
inside = key r 0 118
spokes = sine arms=5 rings=curl:4..-4 speed=0.01
hue    = sine speed=0.006 phase=#003070
ink    = multiply spokes hue
glint  = subtract spokes 200
lit    = add ink glint

echo   = delay screen zoom=0.97 turn=curl:-4..4
cooled = multiply echo #fcfeff
screen = mix lit cooled inside

at 240 turn curl to 10 over 180
