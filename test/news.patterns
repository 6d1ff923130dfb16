together: [a-z]+ starts attempt [0-9]+ from (the beginning|checkpoint [0-9]+)
together: [a-z]+ (was killed by signal 9|exited with 5|is being stopped)
together: [a-z]+ goes back to (the beginning|checkpoint [0-9]+): it crashed
together: [a-z]+ goes back to (the beginning|checkpoint [0-9]+): it (crashed, and )?(used [a-z]+'s abandoned message [0-9]+|saw [a-z]+ finish)
together: [a-z]+ gets [a-z]+'s (message [0-9]+|messages [0-9]+ to [0-9]+) again
together: [a-z]+ has finished, unless another's crash sends it back
together: [a-z]+ is done
together: this attempt is over
