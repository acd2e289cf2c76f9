#!/bin/sh
# Plans for far more than any real class: ten years, 30 jobs, 300 children and 100 hosts.
set -eu

awk 'BEGIN {
  print "pet: Biscuit\nteacher: Ms Rivera\nreserve: 3 days\nfirst day: 2027-01-11\nlast day: 2037-01-12"
  for (year = 2027; year < 2037; year++) print "closed: " year "-07-20 to " year "-09-01"
  for (n = 1; n <= 30; n++) {
    print "job: Job " n "\n gap: " n " days\n uses: Supply " n ", 2.5 g"
    if (n % 2) print " big cleaning: yes"
  }
  for (n = 1; n <= 300; n++) print "child: Child " n "\n excused from: Job " (n % 30 + 1)
  for (n = 1; n <= 100; n++) print "host: Host " n "\n away: " (2027 + n % 10) "-08-01"
}' > class.txt

start=$(date +%s)
"$PROGRAM" plan class.txt --out pages > summary
echo "ten years took $(( $(date +%s) - start )) s"
[ "$(ls pages | wc -l)" -eq "$(( $(grep -c 'Host [0-9]' summary) + 3 ))" ]
