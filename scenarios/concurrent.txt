# Bob switches the oven back on while he's out of reach. Ann's later clock doesn't overrule him.
crew ann bob cy
circuits oven

isolate ann oven
wait 1
expect oven isolated

offline bob
restore bob oven
wait 60
isolate ann oven
wait 1
show
expect ann oven isolated  # Nothing has told her otherwise.

online bob
wait 10
show
expect oven concurrent_reports

# A fresh isolation, from a device that holds both reports, settles it, even with a slow clock.
clock cy -3600
isolate cy oven
wait 1
expect oven isolated
