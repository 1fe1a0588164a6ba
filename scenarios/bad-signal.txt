# Four floors, each in reach of only the next, on a network that never gets better.
crew basement ground first roof
circuits lift

cut basement first
cut basement roof
cut ground roof
network loss 50 repeat 30 delay 20

isolate basement lift
restore basement lift
isolate roof lift
wait 20
show
wait 1000
expect lift concurrent_reports

isolate basement lift
wait 1000
expect lift isolated
