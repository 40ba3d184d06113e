# flamediff

Compares two profiles of folded stacks, from before and after a slowdown.
