# A round. The second voice is the first, eight seconds later. The delay reads nothing while it
# writes its silence, so the patch deadlocks until the buffers on its branch have grown.
tune             = @pluck 1s C4 D4 E4 C4 C4 D4 E4 C4 E4 F4 G4 . E4 F4 G4 .
late(tune)       = @delay 8s
both(tune, late) = @mix {tune} {late}
output both
