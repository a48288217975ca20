Rovers take the final to extra time

Millbrook Rovers were level after ninety minutes, and
