# The Bell Tuners' Yard

A communal bell foundry, played over TCP with a line-by-line client such as `nc`.
