# The echo's loop isn't primed, so the mixer waits for audio that only it can make.
dry            = @pluck 200ms A3 C4 E4
wet(dry, back) = @mix {dry} {back}
back(wet)      = @gain 0.5
output wet
