#!/bin/sh
# Runs the commands on books of 5,000 agreements, which is far more than one paralegal's caseload.
set -eu

followup() { "$PROGRAM" --today 2027-03-01 "$@"; }
both='--agreed-by Musa --agreed-by Fatu'

# Writes the book. $1 is awk code that calls `agreement` for each `number`, and then `entry` for each
# of its entries. Their JSON has ` in place of ".
write_book() {
  awk '
    function agreement(title, maker, village, other_village) {
      printf "{`title`:`%s %d`,`made_on`:`2027-01-04`,`parties`:[", title, number
      printf "{`name`:`%s`,`village`:`%s`},", maker, village
      printf "{`name`:`Fatu`,`village`:`%s`}],`entries`:[", other_village
      entries = 0
    }
    function entry(kind, fields, on) {
      if (entries++) printf ","
      printf "{`on`:`%s`,`change`:{`%s`:{%s}}}", on ? on : "2027-01-04", kind, fields
    }
    BEGIN {
      printf "{`agreements`:["
      for (number = 1; number <= 5000; number++) {
        if (number > 1) printf ","
        '"$1"'
        printf "]}"
      }
      print "]}"
    }' | tr '`' '"' > agreements.json
}

# There are 500 villages, and 12 notes in each agreement. The first has 5,000 notes on one promise.
write_book '
  agreement("Field", "Musa", "Village " number % 500, "Village " (number + 1) % 500)
  entry("event", "`what`:`the harvest is in`")
  entry("promise", "`by`:`Musa`,`to`:`Fatu`,`obligation`:{`give`:`6 bags of rice`}," \
    "`due`:`2027-02-15`")
  entry("promise", "`by`:`Fatu`,`to`:`Musa`,`obligation`:{`act`:`return the field`}," \
    "`conditions`:[1,2],`within`:14")
  for (n = 0; n < (number == 1 ? 5000 : 12); n++) {
    entry("note", "`about`:2,`from`:`Fatu`,`says`:{`so_far`:`4 bags of rice`}," \
      "`remark`:`The rest is promised soon`", "2027-02-01")
  }'

followup visits > out
[ "$(grep -c '^== ' out)" = 500 ]
[ "$(grep -c '^See ' out)" = 10000 ]
followup status > out
[ "$(grep -c 'LATE' out)" = 5000 ]
followup totals > out
grep -q 'bags of rice  *30,000  *20,000  *10,000' out
followup history 1 > out
grep -q '1\.5003 ' out

followup note 1.2 --from Musa --so-far '3 bags of rice' > out
grep -q DISPUTED out
followup resolve 1.2 --so-far '4 bags of rice' --paralegal Aminata --why Counted > out
followup extend 1.2 --until 2027-04-01 $both > out
followup plan 1.2 --each '1 bag of rice' --every week --first 2027-04-01 $both > out
grep -q 'Next: 1 of 6 bags of rice' out
followup replace 1.2 '2 bags of rice' --with '1 goat' $both > out
followup strike 1.4 --paralegal Aminata --why 'Typed twice' > out
followup move 1 Musa Rokel > out
followup revisit 1 Musa 2027-03-20 > out
grep -q 'Next visit to Musa: 2027-03-20' out
followup event 1 'the rains end' > out
followup promise 1 --by Musa --to Fatu --do 'mend the fence' > out
followup new Goats --village Rokel --party Sorie --party Isatu > out
grep -q 'Recorded agreement 5001' out

# Each of 5,000 agreements has the longest plan that's allowed. The first also has 500 replacements.
write_book '
  both = "`agreed_by`:[`Musa`,`Fatu`]"
  agreement("Farm", "Musa", "Mabang", "Rokel")
  entry("promise", "`by`:`Musa`,`to`:`Fatu`,`obligation`:{`give`:`1,000 leones`}")
  entry("plan", "`about`:1,`each`:`1 leone`,`interval`:`month`,`first`:`2027-01-31`," both)
  for (n = 0; number == 1 && n < 500; n++) {
    entry("replacement", "`about`:1,`removed`:`1 leone`,`added`:`1 mat`," both)
  }'

followup status > out
[ "$(grep -c 'Overdue: 2 of 1,000 leones' out)" = 4999 ]
grep -q 'Overdue: 2 of 500 mat$' out
followup visits > out
[ "$(grep -c 'Plan: 1 leone every month' out)" = 10000 ]
followup plan 1.1 --each '0.50 mats' --every year --first 2027-03-01 $both > out
grep -q 'Next: 0.50 of 500 mat$' out

# Each of 5,000 agreements has 10 next visits for Musa, and the first has 5,000. Every tenth is late.
write_book '
  agreement("Fence", "Musa", "Mabang", "Rokel")
  entry("promise", "`by`:`Musa`,`to`:`Fatu`,`obligation`:{`act`:`mend the fence`}," \
    "`due`:`" (number % 10 ? "2027-03-05" : "2027-02-15") "`")
  for (n = 0; n < (number == 1 ? 5000 : 10); n++) {
    entry("revisit", "`party`:`Musa`,`date`:`2027-03-20`")
  }'

followup revisit 1 Musa 2027-03-01 > out
followup status > out
[ "$(grep -c 'Next visit to Musa: 2027-03-20' out)" = 4999 ]
followup visits > out
[ "$(grep -c '^See Musa' out)" = 501 ]
[ "$(grep -c '^See Fatu' out)" = 5000 ]
followup history 1 > out
[ "$(grep -c 'Next visit to Musa set for' out)" = 5001 ]

# 5,000 agreements spell 500 villages and one unit in two ways, and the first has a unit of 90 KB.
# Each debt is overdue and said to be paid, and its receiver's next visit is far off.
write_book '
  gap = number > 2500 ? "" : " "
  goods = "`3 boxes of 50" gap "mm nails`"
  agreement("Barn", "Abu Bakarr", "Mabang", "Mile" gap number % 500)
  entry("promise", "`by`:`Abu Bakarr`,`to`:`Fatu`,`obligation`:{`give`:" goods "}," \
    "`due`:`2027-02-15`")
  entry("revisit", "`party`:`Fatu`,`date`:`2062-01-01`")
  entry("note", "`about`:1,`from`:`Abubakarr`,`says`:{`so_far`:" goods "}")'

followup visits > out
[ "$(grep -c '^== ' out)" = 500 ]
[ "$(grep -c '^See Fatu' out)" = 5000 ]
long() { awk -v word="$1" 'BEGIN { for (n = 0; n < 9000; n++) printf "%s", word }'; }
followup promise 1 --by Abubakarr --to Fatu --give "2 $(long 'cutlasses,')" > out
followup note 1.4 --from Fatu --so-far "2 $(long 'cutlass, ')" > out
grep -q KEPT out
followup note 1.1 --from Fatu --so-far '1 box of 50mm nails' > out
followup totals > out
grep -q 'boxes of 50 mm nails  *15,000  *1  *14,999' out
