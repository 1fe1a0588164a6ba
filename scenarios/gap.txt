# Cy misses a restoration, but gets a later report whose history gives it away.
crew ann bob cy
circuits oven lights

isolate ann oven
wait 1
expect oven isolated

cut ann cy
restore ann oven
wait 1
isolate bob lights
wait 1
show
expect cy oven missing_reports
expect cy lights missing_reports

# A restart doesn't make Cy forget the gap, and nor does time.
offline cy
crash cy
restart cy
wait 3600
expect cy oven missing_reports

# Bob passes on Ann's report, though Cy still can't reach her.
online cy
wait 10
expect oven restored
expect lights isolated
