# Reviews

## 2027-01-07, at 5b10c80
I ran the built `watch` in real time against fake batteries that drain by the closet's watts, through
flickers, partial returns of mains, silences, restarts, `kill -9`, a pause and a deleted state
folder. That found the four bugs below.

These found none:
- `plan` on 24,000 random closets, against a separate model, for rules 1, 2, 7 and 14, late levels,
  the warning and the order of the file's entries.
- Odd names, bad levels, extreme numbers, odd recorded tests, and a state folder that's damaged or
  reached through a link.
- Size. 300 machines on 40 batteries plan in under 2 s, and 1,000 with levels in up to 8 s. `watch`
  stopped and started 600, though their `is_on`s used up 1,024 open files and cost it some polls.

I didn't try a disk that hangs.

### Bugs
Every closet here has `"poll_seconds": 0.5, "margin_seconds": 3, "settle_seconds": 6`, which are the
defaults at ten times the speed. Batteries begin full, and gauges round down. A stop takes 90% of
`stop_seconds` unless it hangs, and a force works at once. Times count from the start of `watch`,
and an outage begins at 1 s. *The small closet* is one battery, `ups`, of 5 Wh, with:

| Machine | `watts` | `importance` | `stop_seconds` | `needs` |
|-|-|-|-|-|
| nas | 100 | vital | 9 | |
| app | 300 | vital | 12 | nas |

**1. A flicker of mains during a shutdown crashes the storage.**
- Input: the small closet, and app's stop hangs. It's told to stop at 26.4 s. Mains returns from
  37.7 s to 38.7 s, and then stays off.
- Right answer: nas is off before the battery is empty (rule 5, which excuses a second grace period
  only after a restart of the planner). app has had its whole grace period, so rules 1 and 4 allow
  forcing it and stopping nas as soon as the outage resumes. With no flicker, and so less charge, app
  is forced at 38.4 s and nas is off at 46.5 s.
- It did: logged `app: has power again, so it's left on` at 38.4 s, and `app: stopping` with a whole
  new grace period at 39.1 s. Both machines lost power at 47.1 s, and nas was never told in time.
- If app's `stop` is `exit 255`, as for a host that ssh can't reach, the flicker needn't fall on the
  end of the grace period. One from 35.5 s to 36.7 s crashed both at 47.3 s.

**2. Restarting `watch` in an outage while the battery is silent stops nothing, ever.**
- Input: the small closet. The poll says `OB` until 6 s, and prints nothing after that. At 9 s, end
  `watch` and run it again. The state file has `"saw_outage":true`.
- Right answer: both are stopped before the battery is empty (rule 5). With the same silence and no
  restart, they're off at 37.0 s and 58.8 s. NOTES.md does say that a battery that has never answered
  stops nothing, but this one has answered, and its last word was that the power is out.
- It did: sent no stop, and both lost power at 46.1 s. The log spoke only of restarts: `nas: its
  charge is unknown, so all restarts wait for its battery to answer`.

**3. Mains returning to one battery crashes a vital machine that was counting on shedding.**
- Input: batteries left, 4 Wh, and right, 12 Wh, and no levels. nas is vital, 50 W, `stop_seconds` 24,
  on left. build is minor, 400 W, `stop_seconds` 3, on both. `check` says that left needs 90%, and
  `plan` gives no warning. Mains returns to just right at 40 s.
- Right answer: nas doesn't lose power (rules 5 and 7). Only rule 14 gives way to a partial return,
  and that's for levels. If right stays dark, build is shed at 42.1 s and nas is told at 70.7 s.
- It did: kept build on, told nas to stop at 40.1 s, and nas lost power at 58.6 s. The third open
  question in NOTES.md mentions shedding in passing, so settle the two together.

**4. After a pause, `watch` shuts machines down though mains never failed.**
- Input: the small closet, on mains throughout. Send `watch` SIGSTOP at 1.2 s and SIGCONT at 31.2 s,
  as when its container or virtual machine is paused. That's five minutes at the default speed. With
  app minor, a 12 s pause is enough.
- Right answer: everything stays on (rule 2). The battery wasn't silent: it answered `OL` at 100% to
  every poll that it was sent.
- It did: logged `app: stopping` on waking, with no line about the battery. app went off, and was
  started again at 42.1 s.

### For the owner to decide
README.md or NOTES.md allows each of these. I saw each, in the small closet unless it says otherwise.
- **Should others count on a level?** In bug 3's closet with right at 90 Wh and build at
  `stop_at_percent` 25, the same return of mains crashes nas at 58.7 s. The ticket says that a level
  never costs a machine its power.
- **Should a crash during a watched outage go unnoticed?** The battery cuts out and falls silent at
  4 s, and is back on mains at 12 s, showing 1%. Both machines count as running, so neither is ever
  started, and the log says nothing. Their `is_on` would have shown it. The same goes for a crash
  while `watch` isn't running.
- **Should one sagging gauge keep machines off for good?** Three polls of 100, 97 and 86 on battery,
  as a self-test might give, save a figure of 0.5 Wh. app is stopped at once, and nothing restarts,
  even at 100%, until someone runs `forget`.
- **Should a reboot give a straggler a new grace period?** One 9 s into app's hanging stop crashed both
  machines. So did eight restarts a second apart, with a `force_off` that takes 2 s. One restart just
  after app was off, with a `stop` that takes 11 s on a machine that's off, put nas's stop off by 11 s.
- **Should one worn battery keep everything off?** With printer on a battery that stays at 3% on
  mains, nas on a full one, and no `is_on`, nas stays off after the planner restarts. The log says why.
- **Should `measure` take a file that runs on through a recharge?** With a 105 W load, the lines
  `0 100`, `10 99` and `1000 89` give 288.7 Wh. Adding `2000 100`, `90000 100` and `90100 88` saves
  23887.5 Wh for this 400 Wh battery with no warning, which hides its wear.

## 2027-01-07, at 491c94f
A second review of the same code, so the bugs above still stand. I ran the built `watch` against
fake batteries again, with failing disks (errors and delays that `strace` put into its calls), one
of a pair of batteries failing, slow polls, and commands that start other processes. That found the
four bugs below.

These found none:
- 120 random closets in real time, judged by what was really on, for crashes, machines left off,
  needs and grace periods. They mixed batteries that lose mains at different times, `LB` at up to
  35%, late answers, levels, planner's batteries, hanging stops, a second outage during the restart,
  and restarts of `watch`.
- A disk that fills up, or whose `fsync` is slow or hangs, once `watch` is running.
- 240 short outages with `poll_seconds` 0.01, in which memory and open files stayed level.
- `nohup`, closed standard streams, a log on a full device, the environment that commands get, a
  `start` that leaves a daemon running, and a gauge that's refreshed only at every sixth poll.
- The time that `plan` takes on 1,160 random closets. The worst was 3.2 s, for 300 machines.

### Bugs
The settings, the physics and *the small closet* are as above, and the numbers carry on from there.

**5. When one battery fails and falls silent, its sound partner is measured at about half, and
machines then stay off for good.**
- Input: batteries left and right, 5 Wh each. nas is vital, 20 W, `stop_seconds` 9, on right. app is
  vital, 400 W, `stop_seconds` 12, on both, and needs nas. At 2 s left's output fails, and its poll
  prints nothing. Mains returns at 10 s, and left is sound again at 12 s. An ordinary outage follows,
  from 20 s to 100 s.
- Right answer: right keeps a figure near 5 Wh, or gets none, and app comes back (rule 6). Its gauge
  is even and the watts are right, so by README.md it's at most a tenth out. If left says `OFF` in
  place of nothing, right is measured at 4.9 Wh, and app is running again at 111.4 s.
- It did: logged `right: measured at 2.7 Wh` at 6.5 s, and saved that. In the second outage it
  stopped app 13 s early, and never started it, with both batteries at 100%. It takes `forget` or
  `measure` to undo, and the log blames the good battery.

**6. A `stop` that uses `timeout` outlives its shutdown, and switches the machine off after it has
come back.**
- Input: the small closet, and mains returns at 50 s. app can't be reached until it has been forced
  off and started. Its `stop` has the form
  `timeout 60 sh -c 'until ssh app poweroff; do sleep 0.5; done'; WAIT_UNTIL_OFF`, with a fake ssh.
- Right answer: the force ends that command, and app stays on once it's started (rules 2 and 6).
  Without the `timeout 60`, that's what happens.
- It did: forced app off at 38.4 s, and logged `app: running` at 58.8 s. The old loop was still going,
  and reached app just then. app was off at 69.8 s, on mains, and stayed off with nothing in the log,
  even with `is_on`.
- Such a command also outlives a SIGTERM to `watch`, though NOTES.md says that stopping the planner
  ends its commands.

**7. A poll that's sometimes slow keeps everything off for good, and the log doesn't say why.**
- Input: the small closet, and mains returns at 62 s. Every eighth poll takes 1.2 s, and the others
  answer at once. That's 12 s at the default speed, and within a poll's time limit.
- Right answer: both come back (rule 6). No poll failed, and every one after 62 s said `OL`. If
  *every* poll takes 1.2 s, they're running by 72.0 s. NOTES.md does distrust a battery after three
  polls' silence, but this one answered each poll in less. The slow answers come 1.7 s after the
  ones before them only because `watch` waits a poll's time to ask.
- It did: started nothing in the 88 s that I waited, with a settling time of 6 s and the battery
  full. The log's last line was `ups: on mains at 9%`, with no `no reading` and no wait for charge.

**8. `watch` doesn't start on a disk that can't be written, so nothing is shut down.**
- Input: the small closet. End `watch` at 5 s and run it again, with its sound state folder now
  read-only (`EROFS` on opening the lock file), as after a disk error. Or have `fsync` fail with
  `EIO`, or hang for 70 s.
- Right answer: both are stopped in time. NOTES.md says that a state file that can't be written
  doesn't prevent a shutdown, and that what keeps `watch` from starting is a damaged file or another
  copy. README.md says the same of a hung disk, but for a rename or the log. A `watch` that's already
  running when `fsync` fails or hangs does stop both.
- It did: exited with 2, saying `"s/lock": the disk is read-only` or `"s": the system reported an
  error`. With the hang, it neither polled nor printed anything until 75.6 s. Each time, both
  machines lost power at 46.0 s.

### For the owner to decide
README.md or NOTES.md allows each of these, and I saw each. The first can do the most harm.
- **Should a machine with two batteries count on one that has fallen silent?** Put the small closet's
  machines on both left and right, of 5 Wh each, and have left fail silently at 2 s, as in bug 5.
  right alone holds enough, and reports its fall all the way to 0%. But both machines crashed at
  46.5 s with no stop sent, since left was reckoned to have charge. When mains returned, app was
  started without nas, which stayed off. If left says `OFF`, both are stopped in time and come back.
- **Should a dead battery keep everything off after the planner's computer went down too?** nas is on
  left and printer on right. The planner sees the outage and dies before it has stopped either, and
  right never answers again. nas stayed off on a full battery, though printer's `is_on` would have
  said that it's off. README.md says so and the log explains it, but rule 8 promises otherwise.
- **Should a slow rename block `watch`?** In the small closet, one that hung for 70 s, at the save
  that records the outage, crashed both machines with no stop sent.
- **Should a single answer of `OFF` stop machines?** In the small closet, one poll of `OL OFF` at
  100%, with mains never failing, took app down and up again.
