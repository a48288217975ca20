Council passes budget by one vote

Millbrook's council passed next year's budget last night, after a sitting of five hours.

The library keeps its Sunday opening, and the swimming pool gets a new roof. Parking in the market
square will cost twenty pence more an hour.

"Nobody got all that they wanted," the mayor said. "That is how I know we added it up properly."

ENDS
