/* This moves to the next line whole, and only breaks if it's longer than a line. */
bdi { display: inline-block; max-width: 100%; }
