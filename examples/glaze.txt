# A cone 6 glaze for floor tiles. Temperatures are in °C.
ramp to 540 at 150/h
ramp to 600 at 60/h      # slowly through the quartz inversion
ramp to 1220 at 100/h
soak 20m
ramp to 1000 at 150/h    # the final cooling begins here
soak 30m
ramp to 80 at 100/h

# The potter's limits
heat at most 150/h
heat at most 60/h from 540 to 600
tolerance 5 degrees
continue within 15 degrees and 10m
reheat at 80/h
give up past 300 degrees or 3h
