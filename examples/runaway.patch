# This plays a signal twice, so the second copy has to be kept until the first has ended. It never
# does.
endless        = cat /dev/zero
twice(endless) = cat {endless} {endless}
output twice
