# receipt
Lays out a sale on narrow fixed-width paper, for a checkout program in C. SPEC.md is the brief, and NOTES.md has the rules.
