link A B
link B C
link A C 5  # This link costs 5, and the others cost 1.
settle      # Let the routers find their routes.
watch       # Start measuring outages.
fail A B
run 1m
path A B
outages
