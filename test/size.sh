#!/bin/sh
# Plans for far more than any real class: ten years, 30 jobs, 300 children and 100 hosts.
set -eu

awk 'BEGIN {
  print "pet: Biscuit\nteacher: Ms Rivera\nreserve: 3 days\nfirst day: 2027-01-11\nlast day: 2037-01-12"
  for (year = 2027; year < 2037; year++) print "closed: " year "-07-20 to " year "-09-01"
  for (n = 1; n <= 30; n++) {
    print "job: Job " n "\n gap: " n " days\n uses: Supply " n ", 2.5 g"
    if (n % 2) print " big cleaning: yes"
  }
  for (n = 1; n <= 300; n++) print "child: Child " n "\n excused from: Job " (n % 30 + 1)
  for (n = 1; n <= 100; n++) print "host: Host " n "\n away: " (2027 + n % 10) "-08-01"
}' > class.txt

start=$(date +%s)
"$PROGRAM" plan class.txt --out pages --packs > summary
echo "ten years took $(( $(date +%s) - start )) s"
[ "$(ls pages | wc -l)" -eq "$(( $(grep -c 'Host [0-9]' summary) + 3 ))" ]
[ "$(grep -c '^Pack for' summary)" -eq "$(grep -c 'Host [0-9]' summary)" ]

# Half-way through, a family and a child leave.
sed '/^host: Host 7$/,+1d; /^child: Child 7$/,+1d' class.txt > changed.txt
start=$(date +%s)
"$PROGRAM" revise changed.txt pages --from 2032-01-14 --out pages --packs > summary
echo "revising them took $(( $(date +%s) - start )) s"
grep -q '^Withdraw the letter to Host 7 ' summary
[ "$(grep '^Withdraw' summary | grep -vc 'Host 7 ')" -eq 0 ]
grep '^Pack for' summary | head -n 1 | grep -q '^Pack for Sat 17 Jan 2032 '
"$PROGRAM" revise changed.txt pages --from 2033-03-02 | grep -q '^No letter or chart has changed'

# Every host loses a free line, and school turns out to have been closed on Wednesdays.
awk '1; /^host:/ { print " free: 2027-01-11 to 2037-01-12" }' class.txt > offers.txt
"$PROGRAM" plan offers.txt --out pages > summary
echo 'school days: Mon, Tue, Thu, Fri' | cat class.txt - > changed.txt
start=$(date +%s)
"$PROGRAM" revise changed.txt pages --from 2037-01-08 --out pages > summary
echo "warning of those took $(( $(date +%s) - start )) s"
[ "$(grep -c 'no longer has a free line' summary)" -eq 100 ]
[ "$(grep -c '^NOT REVISED: Wed' summary)" -eq 459 ]
[ "$(grep -c 'NOT REVISED: Wed' pages/index.html)" -eq 459 ]
