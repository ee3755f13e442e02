# Trips Behind Door Counts

`trips` works out how many bus riders must, and might, have traveled between two groups of stops,
from boarding and alighting counts alone.
