#!/bin/sh
# A receipt and its gift copy are printed at the cut, while the register's stream is still open.
set -e

printf 'Mug     5.00\n\033E\001TOTAL   5.00\033E\000\n\035V\001' > receipt
printf 'Mug     5.00\n\033E\001TOTAL\033E\000   \033E\0015.00\033E\000\n\035V\001' > expected
printf '\033E\001GIFT RECEIPT\033E\000\n\nMug\n\035V\001' >> expected

mkfifo register
"$PROGRAM" --width 12 --gift < register > printed &
refit=$!
exec 3> register
cat receipt >&3

tries=0
until cmp -s printed expected; do
  tries=$((tries + 1))
  test "$tries" -le 300
  sleep 0.1
done

exec 3>&-
wait "$refit"
cmp printed expected
