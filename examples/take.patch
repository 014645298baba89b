# An echo on any recording, in that recording's own format. Give it one with --in dry=FILE.
input dry
wet(dry, back)  = @mix {dry} {back}
heard(dry, wet) = @tail {dry} {wet} --hold 500ms
back(heard)     = @gain 0.5
prime back 300ms
output heard
