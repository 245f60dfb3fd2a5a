# Episode mastering in pieces

Splits a podcast edit into overlapping pieces for parallel measuring and leveling, then accounts for
every sample when putting them back together.
