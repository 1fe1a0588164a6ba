crew ann bob
circuits oven
isolate ann oven
lock ann oven
show
wait 10
show
restore bob oven
unlock ann oven
restore ann oven
