#!/bin/sh
# Tests that the built program, $PROGRAM, refuses to start with a network capability that its probes
# wouldn't get, and that what it advises instead works. It runs in an empty folder.
set -eu

# service CAPABILITIES COMMAND...: runs it with just those rights, as a service that isn't root.
service() {
  capabilities=$1
  shift
  setpriv --securebits +noroot --inh-caps "$capabilities" --ambient-caps "$capabilities" "$@"
}

# The probe program is Python, so the link is played by the script of its name.
cp "$(python3 -c 'import sys; print(sys.executable)')" python
echo 'import socket; socket.socket(socket.AF_INET, socket.SOCK_RAW, socket.IPPROTO_ICMP)' > fiber
if ! service +net_raw,+net_admin,+chown ./python fiber; then
  echo "ambient capabilities need root and setpriv" > "$SKIP_FILE"
  exit 0
fi

# run WRAPPER...
run() {
  "$@" timeout --preserve-status 3 \
    "$PROGRAM" --probe ./python --half-life 15m --suppress 2000 --reuse 750 fiber > out 2> err \
    && code=0 || code=$?
  cat out err
}

# refused CAPABILITIES NAME
refused() {
  run service "$1"
  [ $code -eq 2 ]
  diff /dev/null out
  grep -q "$2.*root.*setcap" err
}

used() {
  run "$@"
  [ $code -eq 0 ]
  [ "$(cut -d ' ' -f 2- out)" = 'use fiber answering penalty=0' ]
}

refused +net_raw CAP_NET_RAW
refused +net_admin CAP_NET_ADMIN

# As plain root.
used env

# A file's capabilities do nothing under no_new_privs, which `stet test` sets. So to try this case,
# run the script by hand.
if grep -q '^NoNewPrivs:.0' /proc/self/status; then
  setcap cap_net_raw+ep python
  used service -all
fi

# Another capability is no reason to refuse.
echo pass > fiber
used service +chown
