River nears the top of the quay

The river rose by a metre yesterday, and is expected to peak shortly before dawn.

Volunteers have filled two thousand sandbags, and the school hall is open to anyone from Ferry Lane
who would rather sleep on higher ground.

ENDS
