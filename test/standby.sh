#!/bin/sh
# Tests the built program, $PROGRAM, with one ordinary link and fifty standbys. It runs in an empty
# folder.
set -eu
. "$(dirname "$0")/helpers.sh"

printf '#!/bin/sh\ntest ! -e "$1.down"\n' > probe
chmod +x probe
standbys=$(seq -f 'lte%g' 50)

touch fiber.down
: > out
"$PROGRAM" --probe ./probe --half-life 1h --suppress 1500 --reuse 750 --interval 2s --timeout 5s \
  $(printf -- '--standby %s ' $standbys) fiber $standbys > out &
damper=$!

wait_for has_lines out 51
rm fiber.down
wait_for has_lines out 102
touch fiber.down
wait_for has_lines out 153
stop

# The first results come in any order.
{
  echo 'use fiber answering penalty=0'
  printf 'withdraw %s standby penalty=0\n' $standbys
  printf 'use %s answering penalty=0\n' $standbys
} > expected
sed -n 52,152p out | cut -d ' ' -f 2- | diff expected -
[ "$(tail -n +153 out | cut -d ' ' -f 2-4)" = 'withdraw fiber silent' ]
