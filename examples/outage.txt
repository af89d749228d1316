# Both servers commit together, and the device sleeps.
log Pump 2: seal replaced
settle

# B fails before it can vote for these. The device settles them, and helps to vote B out.
crash B
log Crane: cable inspected
log Flare: igniter tested
settle

# A carries on by itself.
log Lifeboat 1: engine run
settle

# B is back, but it lacks part of the log, so it can't take over from A.
crash A
restart B
log Helideck: lights checked
wait 100

# With A back too, B catches up and rejoins. Now it can take over.
restart A
settle
crash A
log Generator 3: oil changed
