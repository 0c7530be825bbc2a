# What Elephant Thinks Hippo Thinks

A trickster tale that you play in a terminal, a line at a time.
