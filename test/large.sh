#!/bin/sh
# Runs the built program on a history far larger than a real project's, on a long chain of splits,
# on many splits that wait, on long distribution lists, on many recalled drawings and on many files.
# Some of them also go out with --only.
set -eu
. "$(dirname "$0")/expect.sh"

printf 'draft A..Z\nconstruction 0..99\n' > scheme

expect_settled() {
  expect_exit 0 "$PROGRAM" check scheme "$@"
  expect_count out '^Everyone is up to date.$' 1
}

# 100 teams of 5 each get their own 1,000 of the 10,900 sheets, at each revision from 0 to 9.
# Then half of the sheets are revised, a quarter split in two and a quarter withdrawn.
awk 'BEGIN {
  for (revision = 0; revision < 10; revision++) for (team = 0; team < 100; team++) {
    print "transmittal T-" ++number " 2026-01-05"
    for (member = 0; member < 5; member++) print "to Team " team " member " member
    for (sheet = team * 100; sheet < team * 100 + 1000; sheet++) print "sheet S" sheet " " revision
  }
  for (sheet = 0; sheet < 10900; sheet++) {
    if (sheet % 4 < 2) print "release S" sheet " 10"
    else if (sheet % 4 == 2) print "withdraw S" sheet
    else printf "split S%d into L%d R%d\nrelease L%d 0\nrelease R%d 0\n", sheet, sheet, sheet, sheet, sheet
  }
}' > history
"$PROGRAM" update scheme history > new
expect_count new '^transmittal ' 100
expect_count new '^to ' 500
expect_count new '^sheet S[0-9]* 10$' 50000
expect_count new '^sheet [LR][0-9]* 0$' 50000
expect_count new '^notice ' 50000
expect_settled history new

# The same goes out in two stages. The splits' notices are kept back until their R sheets go.
"$PROGRAM" update scheme history --only 'S*' --only 'L*' > first 2> err
expect_count first '^sheet S[0-9]* 10$' 50000
expect_count first '^sheet L[0-9]* 0$' 25000
expect_count first '^sheet R' 0
expect_count first '^notice .* withdrawn$' 25000
expect_count first '^notice ' 25000
expect_count err ' replaced by ' 125000
"$PROGRAM" update scheme history first > rest
expect_count rest '^sheet ' 25000
expect_count rest '^notice ' 25000
expect_settled history first rest

# One sheet is split 100,000 times over, and each time one part is split again.
awk 'BEGIN {
  print "transmittal T-1 2026-01-05\nto Ann\nsheet S0 1"
  for (n = 0; n < 100000; n++) print "split S" n " into P" n " S" n + 1 "\nrelease P" n " 1"
  print "release S100000 1"
}' > chain
"$PROGRAM" update scheme chain > new
expect_count new '^sheet ' 100001
expect_count new '^notice ' 1
expect_settled chain new
"$PROGRAM" update scheme chain --only S0 --only 'P*' > new 2> err
expect_count new '^sheet ' 100000
expect_count new '^notice ' 0
expect_count err ' replaced by ' 1

# 100 people each hold 1,000 sheets, which are all revised and then split into drafts.
awk 'BEGIN {
  print "transmittal T-1 2026-01-05"
  for (person = 0; person < 100; person++) print "to Person " person
  for (n = 0; n < 1000; n++) print "sheet S" n " 1"
  for (n = 0; n < 1000; n++) print "release S" n " 2\nsplit S" n " into D" n "\nrelease D" n " A"
}' > waiting
expect_exit 1 "$PROGRAM" update scheme waiting
mv out new
expect_count new '^transmittal ' 1
expect_count new '^sheet S[0-9]* 2$' 1000
expect_count err ' 1  *outdated, latest is 2; waiting for ' 100000
expect_exit 1 "$PROGRAM" update scheme waiting new
expect_count out . 0
expect_count err ' 2  *waiting for ' 100000

# 300 people are listed for 4,000 sheets: a third by one pattern, a third by name, and a third by a
# beginning for each sheet before it appears. Then 1,000 sheets are split, and 150 people leave.
awk 'BEGIN {
  for (person = 0; person < 300; person++) {
    if (person == 200) for (n = 0; n < 4000; n++) print "release S" n "-a 1"
    if (person < 100) { print "distribute * to Person " person; continue }
    printf "distribute"
    for (n = 0; n < 4000; n++) printf " S%d-%s", n, person < 200 ? "*" : "a"
    print " for construction to Person " person
  }
}' > listed
expect_exit 1 "$PROGRAM" check scheme listed
expect_count out ' listed, latest is 1$' 1200000
"$PROGRAM" update scheme listed --date 2026-01-05 > new
expect_count new '^to ' 300
expect_count new '^sheet ' 4000
expect_settled listed new
options=$(awk 'BEGIN { for (n = 0; n < 4000; n += 2) print "--only S" n "-a" }')
"$PROGRAM" update scheme listed $options > half
expect_count half '^to ' 300
expect_count half '^sheet ' 2000
awk 'BEGIN {
  for (n = 0; n < 1000; n++) print "split S" n "-a into N" n "\nrelease N" n " 0"
  print "transmittal T-2 2026-01-06"
  for (person = 0; person < 300; person += 2) print "to Person " person
  print "recall *"
}' > left
"$PROGRAM" update scheme listed new left > again
expect_count again '^to Person [0-9]*[13579]$' 150
expect_count again '^to ' 150
expect_count again '^sheet ' 1000
expect_count again '^notice ' 1000

# 200 people each hold 2,000 sheets at 3. Twice, all are recalled and the revision before is sent.
awk 'BEGIN {
  for (revision = 3; revision > 0; revision--) {
    print "transmittal T-" 4 - revision " 2026-01-05"
    for (person = 0; person < 200; person++) print "to Person " person
    print "recall *"
    for (n = 0; n < 2000; n++) print "sheet S" (revision == 2 ? "\342\200\221" : "-") n " " revision
  }
}' > recalled
"$PROGRAM" update scheme recalled > new 2> err
expect_count new '^sheet S-[0-9]* 3$' 2000
expect_count err '^These were recalled, and are being sent again:$' 1
expect_count err ' 1  *outdated, latest is 3$' 400000
"$PROGRAM" update scheme recalled --only 'S-1*' > new 2> err
expect_count err ' 1  *outdated, latest is 3$' 222200

# There's a file for each of 5,000 years. They're refused only if they're out of order.
awk 'BEGIN {
  for (year = 2000; year < 7000; year++) {
    file = "year" year
    print "transmittal T-" year " " year "-01-05\nto Ann\nsheet S" year " 1" > file
    close(file)
  }
}'
expect_settled year*
mv year6999 last
expect_exit 2 "$PROGRAM" check scheme last year*
expect_count err 'year2000: .* last,' 1
