#!/bin/sh
# Runs the built program, $PROGRAM, on years of plots and on pages that are all lines.
set -eu

expect_count() {
  [ "$1" -eq "$2" ] || { echo "$3: expected $2, but got $1"; exit 1; }
}

# A row with a negative number in it has its cells in quotes.
count_rows() { tr -d '"' < out | grep -c "$1"; }

# Prints a number of plots of a given width. In each column, Bondi is two rows above Manly.
plots() {
  awk -v count="$1" -v width="$2" 'BEGIN {
    for (plot = 0; plot < count; plot++) {
      print "Day " plot
      for (row = 19; row >= 0; row--) {
        printf "%5.2f |", row / 4
        for (column = 0; column < width; column++) {
          level = (plot + column) % 18
          printf "%s", row == level + 2 ? "*" : row == level ? "o" : " "
        }
        print ""
      }
      printf "      +"
      for (column = 0; column < width; column++) printf "%s", column % 12 ? "-" : "+"
      printf "\n       "
      for (column = 0; column < width; column += 12) printf "%-12d", column
      print "\nKey: * Bondi  o Manly\n"
    }
  }'
}

plots 3650 72 > daily
"$PROGRAM" --csv bigger daily > out
expect_count "$(count_rows ',Bondi,.*,Manly,')" 262800 'ten years of daily plots'

"$PROGRAM" --places 2 daily > out
expect_count "$(grep -cE '( +-?[0-9]\.[0-9]{2} to [0-9]\.[0-9]{2}){2}$' out)" 262800 'the same to two places'

plots 1 8760 > wide
"$PROGRAM" --csv ranges wide > out
expect_count "$(count_rows ',seen$')" 17520 'a year of hours in one plot'

awk 'BEGIN { for (row = 0; row < 3; row++) { for (i = 0; i < 100000; i++) printf "--- "; print "" } }' > dashes
awk 'BEGIN { for (row = 0; row < 20000; row++) print "+---+---+\n| a | b |" }' > table
code=0
"$PROGRAM" dashes table > out 2> err || code=$?
expect_count "$code" 1 'the exit code with no plots'
expect_count "$(grep -c 'no plot was found' err)" 2 'files with no plots'

# Every row could be an entry in the legend, and has to be lined up with all the others.
awk 'BEGIN {
  for (row = 3000; row > 0; row--) printf "%5d |  * Beach%d\n", row, row
  print "      +--+-----+-------------------\n         0     6"
}' > names
code=0
"$PROGRAM" names > out 2> err || code=$?
expect_count "$code" 1 'the exit code with one symbol for thousands of names'
expect_count "$(grep -c 'the legend is unclear' err)" 1 'reports of that legend'

sed 's/[*]/(c)/' names > notices
code=0
"$PROGRAM" notices > out 2> err || code=$?
expect_count "$code" 1 'the exit code with thousands of copyright notices'
expect_count "$(grep -c 'no legend was found' err)" 1 'reports of that plot'

# Thousands of plots that can't be read, each after one that can.
plots 2000 72 | awk '/^Day/ { lost = $2 % 2 } lost { sub(/[|]/, ":") } { print }' > mixed
code=0
"$PROGRAM" --csv bigger mixed > out 2> err || code=$?
expect_count "$code" 1 'the exit code when half of the plots are unreadable'
expect_count "$(grep -c 'looks like a plot' err)" 1000 'reports of those plots'
expect_count "$(count_rows ',Bondi,.*,Manly,')" 72000 'the other half'

# Ten years of daily plots, one for each of five beaches, with a mark every half hour. Each beach is
# two rows above the one before it.
for beach in 0 1 2 3 4; do
  awk -v beach="$beach" 'BEGIN {
    split("Avalon Bondi Coogee Era Manly", names)
    split("31 28 31 30 31 30 31 31 30 31 30 31", days)
    for (year = 2011; year <= 2020; year++) for (month = 1; month <= 12; month++) {
      for (day = 1; day <= days[month] + (month == 2 && year % 4 == 0); day++) {
        printf "Surf (m), %d/%d/%d\n\n", day, month, year
        for (row = 12; row > 0; row--) {
          printf "%5.2f |  ", row / 4
          for (column = 0; column < 48; column++) {
            printf "%s", row == 1 + 2 * beach + (day + column) % 4 ? "*" : " "
          }
          print ""
        }
        printf "      +--"
        for (column = 0; column < 48; column++) printf "%s", column % 12 ? "-" : "+"
        printf "\n       00:00       06:00       12:00       18:00\nKey: * %s\n\n\n", names[beach + 1]
      }
    }
  }' > "beach$beach"
done

"$PROGRAM" --archive beach3 beach0 beach4 beach1 beach2 > out
expect_count "$(grep -c ' over ' out)" 1753440 'verdicts in ten years of five beaches'
expect_count "$(grep -cE '^[A-Za-z]+ +[A-Za-z]+ +0 +175344 +0$' out)" 10 'pairs in the tally'

"$PROGRAM" --archive --csv ranges --places 1 beach3 beach0 beach4 beach1 beach2 > out
expect_count "$(grep -cE '(,[0-9]\.[0-9]){2},seen$' out)" 876720 'their ranges to one place'

# The same years for two ends of one beach, dated only by what's under one clock label.
for end in North South; do
  awk -v end="$end" '/^Surf/ { date = $3; $0 = "Surf in metres" }
    /^Key/ { printf "%28s\n", date; $0 = "Key: * Era - " end }
    { print }' beach0 > "$end"
done

"$PROGRAM" --archive --unit m --csv ranges North South > out
expect_count "$(grep -cE ',Era - (North|South),.*,seen$' out)" 350688 'ranges of two names in parts'
