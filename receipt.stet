// Lays out a sale on narrow fixed-width paper, for a checkout program in C.
