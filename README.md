# Citation Link Patrol

A library for a Go bot. It chooses which cited web links to recheck, and decides when one is dead or
has moved.
