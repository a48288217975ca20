Otters return to the mill race

A pair of otters has settled below the old mill, the first to be seen there in forty years.

The wildlife trust asks walkers to keep their dogs on a lead. The angling club, which has been
counting its trout, had no comment.

ENDS
