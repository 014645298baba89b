# A tape echo: each repeat is quieter and duller than the last.
dry             = @pluck 200ms A3 C4 E4 A4 . . G4 E4 . . A3
wet(dry, back)  = @mix {dry} {back}
heard(dry, wet) = @tail {dry} {wet} --hold 500ms
dull(heard)     = @lowpass 2500
back(dull)      = @gain 0.55

# The silence that the loop starts with is also its delay.
prime back 300ms
output heard
