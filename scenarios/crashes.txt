# Power cuts between saves and in the middle of them lose nothing that was saved.
crew ann bob cy
circuits oven lights lift

# Only Ann's own disk has this report.
offline ann
isolate ann oven
crash ann
restart ann
expect ann oven isolated

# This one is torn, so it's never confirmed or sent, and its number is free again.
crash ann saving 50
isolate ann lights

# The power fails again while the restart is removing it.
crash ann restarting 50
restart ann
expect ann lights device_down
restart ann
expect ann lights no_reports
isolate ann lift

# This one is whole on the disk, though the power fails before it's confirmed.
crash bob saving 100
restore bob lights

# Cy loses power while saving word of Ann's reports, and gets them after a restart.
crash cy saving 90
online ann
wait 10
show

settle
expect oven isolated
expect lights restored
expect lift isolated
