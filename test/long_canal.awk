# Prints a main canal of 300 pools that narrows toward its tail. Three pools in four have a turnout.
BEGIN {
  print "turnout,length_m,storage_m2,routing"
  for (i = 0; i < 300; i++) {
    length_m = 500 + (i * i * 7919 + i * 104729) % 4501
    printf "%s,%d,%d,%.3f\n", (i % 4 == 1 ? "" : "T" i), length_m, length_m * (20 - 16 * i / 299),
      30 - 25 * i / 299
  }
}
