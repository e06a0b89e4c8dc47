# Sewn Into a Corner

A terminal puzzle about ordering the seams of lined bags and garments.
