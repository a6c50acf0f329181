# Notes

## Open questions about the spec
- **May the command leave a program of its own running, to drain a job's standard error after a
  shutdown?** Here it doesn't, since it may only run the probe. So rule 17 has a gap: a job that
  hasn't redirected its standard error blocks once it has filled the pipe, or gets SIGPIPE if it has
  closed file 3.

## Rules that must always hold
1. While any link answers, the office has one in use. The last link that answers is never
   withdrawn, whatever its penalty, and however large `--rise` is. A recovering link answers.
2. A suppressed link stays out until it has cooled, unless only suppressed links answer. Then the
   steadiest of them is in use, recovering or not, and no other, so a steadier one replaces one that
   was brought back.
3. A link is suppressed when drops take its penalty above the upper threshold, and released when
   halving takes it below the lower one. A suppression has no ceiling.
4. A link that answers and is neither recovering nor suppressed is in use, unless it's a standby and
   an ordinary link is in use. One that doesn't answer isn't. So when no link answers, all are
   withdrawn. Each change is announced, once, and at a handover the `use` comes first.
5. A late reply never overrides a newer result. A row counts only if no later probe has had the
   opposite result.
6. A hung probe never delays another link's probe, or prevents a shutdown, however many of them
   hang. It delays its own link's only if that link has no files to spare, because of probes that
   were being killed or that a pause has kept running.
7. A standard output or standard error that nobody reads holds up neither the probes nor a
   shutdown, and a blocked standard error holds up no announcement.
8. A probe that has started is stopped only by its own timeout or a shutdown, so no reply that comes
   in time is lost. One that exits with 0 within its timeout is a reply, whatever it leaves behind,
   and a result counts as soon as the probe program exits.
9. Once the command has accepted its settings, no number of hung probes keeps another link from
   being probed. So it refuses to start unless the free files hold every link's need.
10. A probe that can't be started counts neither for nor against its link, and is logged. Rows pass
    over it, as they do over one that was skipped.
11. A link goes on answering until it has a row of `--fall` failures. Failed probes that make no
    such row never withdraw it or add to its penalty.
12. A silent link answers again with one reply, and is then recovering until it has a row of
    `--rise` replies. It's put into use before that only if every link that answers is recovering or
    suppressed. Then it goes before any that's suppressed, if it isn't suppressed itself.
13. A recovering link that's in use and isn't suppressed stays in use until it falls, or if it's a
    standby, until an ordinary link is put into use.
14. A standby is never in use beside an ordinary link. It stays out while an ordinary link answers,
    unless rule 2 or 12 keeps out every one that does. They keep out an ordinary link that's:
    - suppressed, while a link that isn't suppressed answers
    - recovering and not in use, while a link that's neither recovering nor suppressed answers
    - suppressed, while a steadier suppressed link answers.

    So a standby is used until an ordinary link has cooled and risen. In the first two cases, the
    standbys are chosen as if no ordinary link answered, so several can be in use.
15. A standby is probed, penalized and suppressed like any link. Standing by is never a drop, and
    adds nothing to a penalty.
16. A probe that's stopped leaves nothing running that can be killed.
17. What a probe leaves running when it exits by itself, with any code, is left alone, even at a
    shutdown. It holds up neither later probes nor a shutdown.

## Other rules
- The probe program has to be on a disk that doesn't hang, or rule 6 fails. If a probe is stopped
  while its program is still being loaded, the runtime holds everything up for a second.
- A drop is a change from answering to not answering. A long outage is one drop, and a link that
  has never answered has none. Drops count while a link is recovering, suppressed or brought back.
- A penalty that equals a threshold hasn't crossed it.
- The steadiest link is the one with the lowest penalty. In a tie between suppressed links, an
  ordinary link goes before a standby. After that the one in use stays, or else the one that was
  listed first is chosen.
- Any exit code but 0, death by a signal, or a timeout is a failure. At `--fall 1` one timeout is a
  drop even while newer probes are running, unless one of them has answered.
- At the start too, a reply doesn't put a link into use if a later probe has already failed. So with
  `--fall` above 1, a link stays unannounced for as long as a failure overtakes each of its replies
  and the failures make no row.
- A link that falls before it has ever answered is silent like any other, so it has to rise.
- The number in `--fall` or `--rise` is written in digits alone. A bad one is refused even if a
  later one would replace it.
- Ambient capabilities are found in /proc/self/status. If that can't be read or doesn't say, the
  command starts. A probe loses those other than CAP_NET_RAW and CAP_NET_ADMIN with no warning.
- The limit on processes isn't checked, though rule 9 depends on it.
- A link's first probe that can't be started ends the command, unless a later one of that link
  already has a result.
- While one of a link's probes waits for files, that link's later ones are skipped. Its timeout
  begins when the wait is over.
- Every inherited file but the three standard streams counts against the limit, even if its number
  is above the limit. They're found in /proc. A system that has no /proc is taken to have none, and
  if they can't be counted for any other reason, the command takes them to fill the limit, and
  refuses to start.
- No probe times out within a tenth of its timeout after a pause, so that replies can be read first.
  So a silent link can be withdrawn that much later, besides the pause itself. Penalties go on
  decaying during a pause, and the rounds of probes that it missed aren't made up.
- A probe that dies of a signal, whoever sent it, hasn't exited by itself, so all that it started is
  killed. If some of that can't be, its failure counts up to a second late.
- A probe's standard output is discarded, and its standard error is passed on through a pipe.
- Announcements that a blocked standard output hasn't taken are dropped at a shutdown. A pipe gets
  whole lines only, up to 4 KiB each. If a terminal has taken part of a line, the rest gets 2 s, and
  if that isn't enough, the exit code is 101.
- Up to 1 MiB of messages wait for a standard error that's behind. Later ones are dropped until it
  has caught up, and then a line says how many bytes were. At exit they get 250 ms more.
- A probe that times out before its program has started counts as unanswered.
- If the reader of the announcements falls behind, it next hears how the routes stand by then, and
  not every change in between. Penalties still count every drop. A link that fell meanwhile and is
  still recovering is withdrawn as `silent`, even if it's a standby, unless it's suppressed or is
  the last resort.
- Penalties aren't saved, so a restart forgets them.
- A link's name is one printable word that doesn't begin with - or +, and may be listed only once.
- Penalties and thresholds are whole numbers from 1, the lower threshold is below the upper one, and
  durations are above 0.
