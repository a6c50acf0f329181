# Reviews

## 2027-01-06, at a26f053
One bug was found, at a size far beyond an office's. All runs were of the built program, with real
probes, on four cores.

### What was tried
- Odd link names, probe paths and option values, and the largest and smallest penalties and times.
- The ticket's example, and standbys that meet suppression and recovery. Twelve random runs of four
  links, with rows and standbys, met a separate model of the rules at some 7,000 points.
- Probes that hang, flood standard error or signal their own group. A probe program that's removed
  or relinked during a run, and the command's own file replaced.
- Closed, full, shared and unread output streams, a stopped terminal, pauses, nohup, ignored and
  blocked signals, a signal to every process at once, and SIGKILL while probes hang.
- 80 s at a 10 ms interval, with no leak of files or processes. Twenty hung links with a need of 64,
  3,000 hung links at the default pace, and the most links that the open files allow.

Running out of processes wasn't tried, since that limit doesn't bind the user that ran the review.

### Bugs
1. **With the most links that it accepts, announcements come minutes late, and SIGTERM can fail to
   stop it cleanly.** The input, with `ulimit -n 20000`:

       printf '#!/bin/sh\ntest -e "$1.up"\n' > probe; chmod +x probe
       touch lte.up $(seq -f 'g%g.up' 4995)
       (sleep 10; rm g*.up) &
       tmp/main --probe ./probe --half-life 1h --suppress 1500 --reuse 750 \
         --standby lte $(seq -f 'g%g' 4995) lte > announced

   - The right answer: `use lte` and the withdrawals within seconds of the `rm`, or a refusal to
     start. While any link answers, one is in use, and one that doesn't answer isn't (NOTES.md,
     rules 1 and 4). README.md gives a dead link one interval and one timeout, and says that SIGTERM
     exits with 0. The output is a file, so no reader is behind.
   - What it did: it printed about 15 lines a second.
     Two minutes after the `rm` it still hadn't used lte, and was printing `use g1814 answering`,
     stamped two minutes earlier. In two of three other runs with 4,996 links that all answered,
     SIGTERM took 5 s, and it died of the signal with `the grace period after a signal ran out`.
   - The machine is overloaded here, but a plain shell loop runs `/bin/true` 4,996 times in 6.5 s.
     The program kept up with 3,000 links that answer at the default pace, 1,000 at 1 s and 200 at
     100 ms.

### For the owner to decide
README.md or NOTES.md names each of these gaps. Each was seen, and could hurt an office.
1. **The only link can stay out while it answers half of its probes.** With `--interval 200ms
   --fall 3`, let its probes take turns to answer after 300 ms and to fail at once. A link that's in
   use stays in use like that. But after one drop it stayed withdrawn through 14 replies, and at the
   start 15 replies announced nothing, since a failure overtakes each one. "A late reply never
   overrides a newer result" wins over keeping a link that answers. It takes a timeout above the
   interval, so the defaults are safe.
2. **The office pays for a standby while an ordinary link answers** (NOTES.md's open questions).
   Once two drops had suppressed fiber, both standbys, lte and sat, were used until it had cooled.
   With `--rise 20`, lte was used through fiber's first 19 replies. A suppression has no ceiling, so
   at `--half-life 15m --reuse 750`, twenty quick drops work out to about 70 minutes on lte.
3. **A link that keeps going silent for less than the timeout is never penalized.** With
   `--interval 200ms` and the default timeout, five outages of 1.5 s in 10 s, in which every probe
   hung, printed nothing, even at `--fall 1`. A newer probe had answered before each timeout.
4. **A dead link stays in use while its probes can't be started.** With the probe program renamed
   during a run, the outage wasn't announced until it was put back. Only standard error said why.
5. **A probe program that hangs as it's loaded withdraws every link, and spoils a shutdown.** With a
   write lease held on its file, three good links were withdrawn, the last 4 s after the others.
   SIGTERM then took 6 s, and the command died of the signal. NOTES.md's "for a second" undersells
   that.
6. **A restart ends every suppression.** A link that had over an hour left to cool was used at once.
7. **A pause can cost a good link a drop.** A probe that needs 1.9 s of its 2 s was paused along
   with the command, and the only link was withdrawn and penalized.
