// Chooses which cited links to recheck, and decides when one is dead or has moved.
