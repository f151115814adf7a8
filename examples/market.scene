# A morning at the flea market, on a rig with three dead beams.
dead top 150-151
dead side 62

# A shoe box, dropped crookedly. The belt stops for five seconds with the box in the frame.
box 330x210x120 turn=27 shift=-40
stop 5 at=180

# A picture book, just as the sun comes out.
light 2200 flicker=300
box 280x210x12 turn=-8

# A guitar in bubble wrap.
box 480x360x110 turn=12
and box 520x80x70 along=460

# A hat box that's too close to a limit to call.
drum 300x198
