# Reviews

## 2027-01-06, at a26f053
One bug was found, at a size far beyond an office's. All runs were of the built program, with real
probes, on four cores.

### What was tried
- Odd link names, probe paths and option values, and the largest and smallest penalties and times.
- The ticket's example, and standbys that meet suppression and recovery. Twelve random runs of four
  links, with rows and standbys, met a separate model of the rules at some 7,000 points.
- Probes that hang, flood standard error or signal their own group. A probe program that's removed
  or relinked during a run, and the command's own file replaced.
- Closed, full, shared and unread output streams, a stopped terminal, pauses, nohup, ignored and
  blocked signals, a signal to every process at once, and SIGKILL while probes hang.
- 80 s at a 10 ms interval, with no leak of files or processes. Twenty hung links with a need of 64,
  3,000 hung links at the default pace, and the most links that the open files allow.

Running out of processes wasn't tried, since that limit doesn't bind the user that ran the review.

### Bugs
1. **With the most links that it accepts, announcements come minutes late, and SIGTERM can fail to
   stop it cleanly.** The input, with `ulimit -n 20000`:

       printf '#!/bin/sh\ntest -e "$1.up"\n' > probe; chmod +x probe
       touch lte.up $(seq -f 'g%g.up' 4995)
       (sleep 10; rm g*.up) &
       tmp/main --probe ./probe --half-life 1h --suppress 1500 --reuse 750 \
         --standby lte $(seq -f 'g%g' 4995) lte > announced

   - The right answer: `use lte` and the withdrawals within seconds of the `rm`, or a refusal to
     start. While any link answers, one is in use, and one that doesn't answer isn't (NOTES.md,
     rules 1 and 4). README.md gives a dead link one interval and one timeout, and says that SIGTERM
     exits with 0. The output is a file, so no reader is behind.
   - What it did: it printed about 15 lines a second.
     Two minutes after the `rm` it still hadn't used lte, and was printing `use g1814 answering`,
     stamped two minutes earlier. In two of three other runs with 4,996 links that all answered,
     SIGTERM took 5 s, and it died of the signal with `the grace period after a signal ran out`.
   - The machine is overloaded here, but a plain shell loop runs `/bin/true` 4,996 times in 6.5 s.
     The program kept up with 3,000 links that answer at the default pace, 1,000 at 1 s and 200 at
     100 ms.

### For the owner to decide
README.md or NOTES.md names each of these gaps. Each was seen, and could hurt an office.
1. **The only link can stay out while it answers half of its probes.** With `--interval 200ms
   --fall 3`, let its probes take turns to answer after 300 ms and to fail at once. A link that's in
   use stays in use like that. But after one drop it stayed withdrawn through 14 replies, and at the
   start 15 replies announced nothing, since a failure overtakes each one. "A late reply never
   overrides a newer result" wins over keeping a link that answers. It takes a timeout above the
   interval, so the defaults are safe.
2. **The office pays for a standby while an ordinary link answers** (NOTES.md's open questions).
   Once two drops had suppressed fiber, both standbys, lte and sat, were used until it had cooled.
   With `--rise 20`, lte was used through fiber's first 19 replies. A suppression has no ceiling, so
   at `--half-life 15m --reuse 750`, twenty quick drops work out to about 70 minutes on lte.
3. **A link that keeps going silent for less than the timeout is never penalized.** With
   `--interval 200ms` and the default timeout, five outages of 1.5 s in 10 s, in which every probe
   hung, printed nothing, even at `--fall 1`. A newer probe had answered before each timeout.
4. **A dead link stays in use while its probes can't be started.** With the probe program renamed
   during a run, the outage wasn't announced until it was put back. Only standard error said why.
5. **A probe program that hangs as it's loaded withdraws every link, and spoils a shutdown.** With a
   write lease held on its file, three good links were withdrawn, the last 4 s after the others.
   SIGTERM then took 6 s, and the command died of the signal. NOTES.md's "for a second" undersells
   that.
6. **A restart ends every suppression.** A link that had over an hour left to cool was used at once.
7. **A pause can cost a good link a drop.** A probe that needs 1.9 s of its 2 s was paused along
   with the command, and the only link was withdrawn and penalized.

## 2027-01-06, a second review, at 712fcf3
This one looked where the first didn't, mostly at what passes between the command and its probes. It
found three bugs, each of which takes a particular setup, and each in both `stet build`'s program
and the release. Reading the routing rules turned up none.

### What was tried
- What a probe is given: variables, streams, limits and capabilities. Scripts with no `#!`, with
  CRLF or with a missing interpreter, and one that's rewritten in place.
- Probes that use the terminal, spin, start 200 children, leave a helper behind or signal their
  parent, and a link whose every probe is unkillable.
- Running out of processes, memory and the system's files, by having strace fail the calls. A real
  limit on processes still wasn't tried.
- A short pause across a probe's deadline, two signals at once, and children that the command
  inherits. Output to a slow reader, a socket, a log that's truncated, and a file at its size limit.
- Five minutes of good, dead, hung and lossy links at a 10 ms interval, which is about as many
  rounds as 40 hours at the default. Resident memory went from 3,300 to 3,440 KiB.

### Bugs
Below, `$damp` is `tmp/main --probe ./probe --half-life 15m --suppress 2000 --reuse 750`, and the
probe is executable.

1. **A reply that comes in time is lost if the probe leaves a helper that can't be killed, and the
   only link is withdrawn.** A helper under sudo would be one. Here ptrace stands in for that, as in
   test/unruly.py, and holds the second probe's helper:

       printf '#!/bin/sh\nsleep 60 & echo $! > helper\nsleep 1.2\n' > probe
       (sleep 5.5; python3 -c "import ctypes, time
       ctypes.CDLL(None).ptrace(0x4206, $(cat helper), None, None); time.sleep(5)") &
       timeout 13 $damp fiber

   - The right answer: `use fiber answering`, and no more. Every probe exits with 0 after 1.2 s of
     its 2 s. No reply that comes in time is lost, and the last link that answers is never withdrawn
     (NOTES.md, rules 8 and 1).
   - What it did: `withdraw fiber silent penalty=1000` at 7 s, with nothing on standard error. The
     office then had no link for 4 s.
   - With such a helper, a reply after 0.5 s was announced a second late. At `--timeout 1s`, even a
     reply after 50 ms was lost.

2. **A probe loses the capabilities that the command was given, so a good link is called silent.**
   A service that isn't root is commonly let ping by an ambient capability, as with systemd's
   `AmbientCapabilities=CAP_NET_RAW`. This sets up the same from a root shell:

       printf '#!/usr/bin/env python3\nimport socket\nsocket.socket(2, socket.SOCK_RAW, 1)\n' > probe
       service='setpriv --securebits +noroot --inh-caps +net_raw --ambient-caps +net_raw'
       $service timeout 2 ./probe fiber; echo $?
       $service timeout 1 $damp fiber

   - The right answer: `use fiber answering`. With the same rights, the probe exits with 0 when it's
     run directly, by `sh` or by `timeout`. README.md suggests a ping on a router, and neither it
     nor NOTES.md says that a probe has fewer rights than the command.
   - What it did: `withdraw fiber silent penalty=0`. The only hint was the probe's own `Operation
     not permitted`. As plain root, fiber is used.

3. **A blocked standard error holds up a shutdown for 2 s, once a probe has used the terminal.**
   This one is small. Let the probe be `read x < /dev/tty`, like a prompt for a password. Run
   `$damp fiber > announced` on a terminal that Ctrl-S has stopped, and send SIGTERM after 3 s.
   - The right answer: it exits within about 250 ms (NOTES.md, rule 7 and the rule on messages).
   - What it did: it exited with 0 after 2.0 s, as it did with a full pipe for standard error. With
     `sleep 20` as the probe, it exits at once. If standard error isn't blocked, it prints `Exec:
     the terminal stopped a child …`, with advice that an administrator can't follow: `use group:
     :inherit`. README.md lists it as tested that the runtime logs nothing about a probe.

### For the owner to decide
Each of these was seen. They come on top of the first review's seven.
1. **A lossy link can leave the office on its standby for good.** With the suggested `--fall 3
   --rise 5`, let fiber lose every fifth probe. It stays in use like that. But after one drop, lte
   was used for the remaining 190 rounds, though fiber wasn't suppressed and answered four probes in
   five. This bears on NOTES.md's first open question.
2. **A slow reader on a pipe is given old routes.** NOTES.md says that it next hears how the routes
   stand, and not every change, while README.md allows that lines can be out of date. With a link
   that flapped every 100 ms and a reader that took a line a second, the reader got every change,
   and after 20 s was 18 s behind. Nothing is left out while the pipe has room.
3. **Probes that can't be killed pile up without a bound.** README.md says that each is left
   running, but sizes the limit on processes by the probe. A link with a need of 3 had left 100
   processes after 100 rounds, again with ptrace standing in for sudo. At the default pace that's
   720 an hour, against a limit that isn't checked.
4. **A fault on the router can be blamed on every link.** A probe whose command is missing withdrew
   them all, as the rule on exit codes says. So did failing `epoll_create1` with ENFILE for 0.6 s,
   which cost each link a drop though the probe itself only exits with 0. The other calls that were
   made to fail withdrew nothing.
5. **What a probe starts is killed even if the probe ends by itself.** README.md says that only of a
   timeout. A probe that failed and left a job running under `setsid`, as one might to redial a
   modem, had that job killed without a word.
