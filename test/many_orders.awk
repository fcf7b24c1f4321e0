# Prints 100,000 orders for the canal of long_canal.awk. Each rise is cut again a fortnight later.
BEGIN {
  print "turnout,change_ls,wanted"
  for (i = 0; i < 50000; i++) {
    month = sprintf("%d-%02d", 2000 + i % 100, 1 + int(i / 100) % 12)
    name = "T" 4 * (i % 73)
    change = 1 + i * 7919 % 997
    printf "%s,%d,%s-10 06:00\n%s,%d,%s-24 18:00\n", name, change, month, name, -change, month
  }
}
