# Cy signs off and goes home. Ann needn't wait for him, and he can't switch her circuit on.
crew ann bob cy
circuits oven

signoff cy
wait 10
offline cy

isolate ann oven
lock ann oven
wait 10
expect ann oven safe

restore cy oven
show
expect cy oven no_reports
expect ann oven safe
