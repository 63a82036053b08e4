// Mends a maze one row at a time, so that it can be printed while it's still being drawn.
