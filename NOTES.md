# Notes

## Rules that must always hold
1. **The last link.** While any link answers, the office has one in use. The last link that answers
   is never withdrawn, whatever its penalty, and however large `--rise` is.
2. **Routes.** A *healthy* link, which answers and is neither recovering nor suppressed, is in use,
   unless it's a standby and an ordinary link is in use. One that doesn't answer isn't. So when no
   link answers, all are withdrawn. Each change is announced, once, and at a handover the `use`
   comes first.
3. **Falling.** A link goes on answering until it has a row of `--fall` failures. Failed probes that
   make no such row never withdraw it or add to its penalty.
4. **Suppression.** A link is suppressed when drops take its penalty above the upper threshold, and
   released when halving takes it below the lower one, however long that takes. It stays out until
   then, unless only suppressed links answer. Then the steadiest of them is in use, recovering or
   not, and no other, so a steadier one replaces one that was brought back.
5. **Recovery.** A silent link answers again with one reply, and is then recovering until it has a
   row of `--rise` replies. It's put into use before that only if no link is healthy. If it isn't
   suppressed, it goes before any link that is, and once in use it stays until it falls, or if it's
   a standby, until an ordinary link is put into use.
6. **Standbys.** A standby is probed, penalized and suppressed like any link, and standing by is
   never a drop. It's never in use beside an ordinary link. It stays out while an ordinary link
   answers, unless rule 4 or 5 keeps out every one that does. They keep out an ordinary link that's:
   - suppressed, while a link that isn't suppressed answers
   - recovering and not in use, while a link is healthy
   - suppressed, while a steadier suppressed link answers.

   So a standby is used until an ordinary link has cooled and risen. In the first two cases, the
   standbys are chosen as if no ordinary link answered, so several can be in use.
7. **What counts.** A late reply never overrides a newer result, so a row counts only if no later
   probe has had the opposite result. A probe that can't be started counts neither for nor against
   its link, and is logged. Rows pass over it, as they do over one that was skipped.
8. **How a probe ends.** A probe that has started is stopped only by its own timeout or a shutdown,
   so no reply that comes in time is lost. If it's stopped, it leaves nothing running that can be
   killed. If it exits by itself, its result counts at once, and 0 within its timeout is a reply.
   Whatever its code, what it leaves running is then left alone, even at a shutdown, and holds up
   neither later probes nor a shutdown. README.md gives the limit on such a job's standard error.
9. **Hung probes.** However many probes hang, they never delay another link's probe or prevent a
   shutdown. So the command refuses to start unless the free files hold every link's need. They
   delay their own link's only if it has no files to spare, because of probes that were being killed
   or that a pause has kept running.
10. **Blocked output.** A standard output or standard error that nobody reads holds up neither the
    probes nor a shutdown, and a blocked standard error holds up no announcement.

## Other rules
### Starting
- A link's name is one printable word that doesn't begin with - or +, and may be listed only once.
- Penalties and thresholds are whole numbers from 1, the lower threshold is below the upper one, and
  durations are above 0.
- The number in `--fall` or `--rise` is written in digits alone. A bad one is refused even if a
  later one would replace it.
- Ambient capabilities are found in /proc/self/status. If that can't be read or doesn't say, the
  command starts. A probe loses those other than CAP_NET_RAW and CAP_NET_ADMIN with no warning.
- Every inherited file but the three standard streams counts against the limit, even if its number
  is above the limit. They're found in /proc. A system that has no /proc is taken to have none, and
  if they can't be counted for any other reason, the command takes them to fill the limit, and
  refuses to start.
- The limit on processes isn't checked, though rule 9 depends on it.
- A link's first probe that can't be started doesn't end the command if a later one of that link
  already has a result.

### Links and penalties
- A long outage is one drop, and a link that has never answered has none. Drops count while a link
  is recovering, suppressed or brought back.
- A penalty that equals a threshold hasn't crossed it.
- Penalties aren't saved, so a restart forgets them.
- In a tie between suppressed links, an ordinary link goes before a standby. After that the one in
  use stays, or else the one that was listed first is chosen.
- At `--fall 1` one timeout is a drop even while newer probes are running, unless one of them has
  answered.
- At the start too, a reply doesn't put a link into use if a later probe has already failed. So with
  `--fall` above 1, a link stays unannounced for as long as a failure overtakes each of its replies
  and the failures make no row.
- A link that falls before it has ever answered is silent like any other, so it has to rise.

### Probes
- Rule 9 fails if the probe program hangs as it's loaded. Every link can then be withdrawn, and a
  shutdown can take 6 s and end in death by the signal.
- A probe that times out before its program has started has failed.
- If a probe dies of a signal, whoever sent it, and some of what it started can't be killed, its
  failure counts up to a second late.
- While one of a link's probes waits for files, that link's later ones are skipped. Its timeout
  begins when the wait is over.
- No probe times out within a tenth of its timeout after a pause, so that replies can be read first.
  So a silent link can be withdrawn that much later, besides the pause itself. Penalties go on
  decaying during a pause, and the rounds of probes that it missed aren't made up.

### Output
- A reader that falls behind on a pipe gets every old line while the pipe has room. Changes are left
  out only after that, and the next lines then say how the routes stand by the time there's room.
  Penalties still count every drop. A link that fell meanwhile and is still recovering is withdrawn
  as `silent`, even if it's a standby, unless it's suppressed or is the last resort.
- Announcements that a blocked standard output hasn't taken are dropped at a shutdown. A pipe gets
  whole lines only, up to 4 KiB each. If a terminal has taken part of a line, the rest gets 2 s.
- Up to 1 MiB of messages wait for a standard error that's behind. Later ones are dropped until it
  has caught up, and then a line says how many bytes were. At exit they get 250 ms more.
