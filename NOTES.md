# Notes

## Open questions about the spec
- **Should one timed-out probe be a drop while newer ones are still running?** Here it is, unless
  one of them has answered by then. So a link whose replies take nearly the whole timeout, to within
  an interval, is withdrawn for one hung probe until the next reply, even if it's the last link.
- **Should the limit on processes be checked at the start, as the one on files is?** Here it isn't,
  since it's shared with other programs, and a probe may start any number. Rule 9 depends on it.

## Rules that must always hold
1. While any link answers, the office has one in use. The last link that answers is never
   withdrawn, whatever its penalty.
2. A suppressed link stays out until it has cooled, unless only suppressed links answer. Then the
   steadiest of them is in use, and no other, so a steadier one replaces one that was brought back.
3. A link is suppressed when drops take its penalty above the upper threshold, and released when
   halving takes it below the lower one. A suppression has no ceiling.
4. A link that answers and isn't suppressed is in use, and one that doesn't answer isn't. So when
   no link answers, all are withdrawn. Each change is announced, once.
5. A late reply never overrides a newer result.
6. A hung probe never delays another link's probe, or prevents a shutdown, however many of them
   hang. It delays its own link's only if that link has no files to spare, because of probes that
   were being killed or that a pause has kept running.
7. A standard output or standard error that nobody reads holds up neither the probes nor a
   shutdown, and a blocked standard error holds up no announcement.
8. A probe that has started is stopped only by its own timeout or a shutdown, so no reply that comes
   in time is lost.
9. Once the command has accepted its settings, no number of hung probes keeps another link from
   being probed. So it refuses to start unless the free files hold every link's need.
10. A link stays as it was while its probes can't be started, and each such probe is logged.

## Other rules
- The probe program has to be on a disk that doesn't hang, or rule 6 fails. If a probe is stopped
  while its program is still being loaded, the runtime holds everything up for a second.
- A drop is a change from answering to not answering. A long outage is one drop, and a link that
  has never answered has none. Drops count while a link is suppressed or brought back, too.
- A penalty that equals a threshold hasn't crossed it.
- The steadiest link is the one with the lowest penalty. In a tie, the one in use stays, or else
  the one that was listed first is chosen.
- One failed or timed-out probe is enough for a drop. Any exit code but 0, or death by a signal, is
  a failure. An old probe's timeout isn't a drop if a newer probe has answered.
- A link's first probe that can't be started ends the command, unless a later one of that link
  already has a result.
- While one of a link's probes waits for files, that link's later ones are skipped. Its timeout
  begins when the wait is over.
- Every inherited file but the three standard streams counts against the limit, even if its number
  is above the limit. They're found in /proc. A system that has no /proc is taken to have none, and
  if they can't be counted for any other reason, the command takes them to fill the limit, and
  refuses to start.
- No probe times out within a tenth of its timeout after a pause, so that replies can be read first.
  So a silent link can be withdrawn that much later, besides the pause itself. Penalties go on
  decaying during a pause, and the rounds of probes that it missed aren't made up.
- A probe's standard output is discarded, and its standard error is passed on through a pipe.
- Announcements that a blocked standard output hasn't taken are dropped at a shutdown. A pipe gets
  whole lines only, up to 4 KiB each. If a terminal has taken part of a line, the rest gets 2 s, and
  if that isn't enough, the exit code is 101.
- Up to 1 MiB of messages wait for a standard error that's behind. Later ones are dropped until it
  has caught up, and then a line says how many bytes were. At exit they get 250 ms more.
- A probe that times out before its program has started counts as unanswered.
- If the reader of the announcements falls behind, it next hears how the routes stand by then, and
  not every change in between. Penalties still count every drop.
- Penalties aren't saved, so a restart forgets them.
- A link's name is one printable word that doesn't begin with - or +, and may be listed only once.
- Penalties and thresholds are whole numbers from 1, the lower threshold is below the upper one, and
  durations are above 0.
