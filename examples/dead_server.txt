log Pump 2: seal replaced
settle
crash B
log Crane: cable inspected
settle
replace B
