# Ann and Bob both work on the oven. Ann finishes while Bob is out of signal, and can't switch it on.
crew ann bob cy
circuits oven

isolate ann oven
lock ann oven
wait 1
lock bob oven
show
expect oven not_safe

wait 10
expect ann oven safe
expect bob oven safe

offline bob
unlock ann oven
restore ann oven
wait 1
show
expect bob oven safe

unlock bob oven
online bob
wait 10
restore ann oven
wait 1
expect oven restored
