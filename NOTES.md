# Notes

## Rules that must always hold
1. Storage is never told to stop until its users have stopped or used up their grace period.
2. A machine with one healthy supply stays on, as long as whatever it needs has one too.
3. Nothing restarts until the charge would cover another complete shutdown, or before what it needs
   is running. The charge of a machine that an earlier run stopped doesn't count until one of its
   batteries has answered. Nor does that of one that was told to stop, while its latest `is_on`
   exited with 1. Without that answer, this rule outranks rule 7 for a battery that answers.
4. No machine is forced off until it has been told to stop and has had its whole grace period, or
   while it and all that it needs have a healthy supply. Setting the clock never shortens one.
5. No machine loses power while it's running, if the batteries held enough for a shutdown when the
   power failed. However little they held, none does that would have been saved by stopping at once
   everything that may be stopped.
   - A machine must stop if it has no healthy supply, or needs one that has none. It then counts as
     losing power when the planner's batteries run out, at the latest.
   - Batteries that held enough still do if mains flickers or returns to only some of them, or if
     one of a machine's batteries fails while another holds enough.
   - Setting a level (`stop_at_percent`) never costs a machine its power. A worn battery whose
     figure is true crashes nothing that the right `watt_hours` would have saved.
   - This is judged by the closet's figures and the batteries' readings and measurements, and relies
     on forcing off to work. It gives way to rules 1 and 4 where a restart of the planner brings a
     new grace period.
6. Whatever the planner stopped comes back, whether at its level or for any other reason, and even
   if the planner was restarted meanwhile. So does whatever crashed while the planner was down, if
   it saw that outage begin. This gives way to rule 3 where a battery proves too small for its
   reserve.
7. A battery that stays dead keeps off only the machines that have no other, and their users, even
   if the planner was restarted meanwhile. But nothing restarts until one of the planner's batteries
   has settled on mains and holds its reserve.
8. No plan by `watch`, and no restart, counts on more than a battery's `watt_hours` or its figure,
   even after the planner restarts.
9. Saving or dropping a figure never loses anything else that the state folder remembers.

## Other rules
### Batteries
- A healthy supply is a battery that says it's on mains power.
- A battery that says it's off, or on battery and low, counts as empty whatever its gauge shows.
- A silent battery's draining is reckoned from its last answer.
- A machine counts on a silent battery only if it has none that answers, and so does the planner. It
  counts in full on those that answer. The silent one keeps its share too, for the sake of its other
  machines.
- A battery that has never answered stops nothing until another reports an outage, unless the last
  run ended in one. Then it counts as empty, from three polls' time into the run until it answers.

### Stopping
- A machine is stopped for its storage's sake even if its own supply is healthy, just before the
  storage's last safe moment. A closet that's wired that way gets a warning.
- A stop that fails is sent again after a poll's time, until the grace period ends. So is a failed
  `force_off`, until it works or the power returns. It gets the margin as its time limit.
- If the power returns while a machine is stopping, its shutdown is given up, and it's started
  later. Its grace period counts until its `start` is sent, even if that fails, or until its `is_on`
  says off and then on.
- A shutdown that was given up goes on once a battery answers that the power is out again, however
  much charge there is. If they only fall silent, it goes on when the machine is due. Either way it
  waits for any user that has come on since. The force comes at the original time, or at once if
  that has passed.

### Shedding
- A machine with two batteries is shed only when both are down to its shedding percentage. A silent
  one counts by what it's reckoned to have left, even if it fell silent on mains.
- Storage isn't shed while one of its users has a healthy supply.
- Shedding is planned for the sake of the machines that are up now. So `plan` can show one that
  `watch` then drops, because the more important machine has gone at its level first.
- Unless one of the planner's batteries is on mains, each machine with no healthy supply counts as
  sharing them. So less important machines that draw on them are shed for its sake, when their own
  batteries are low enough. One that doesn't draw on them isn't, since that saves nothing.

### Levels
- A level counts whatever the machine's importance, and whether or not anything shares the battery.
  It only brings a stop forward. The charge that's saved puts off the other machines' stops and
  levels.
- A level is the gauge's percentage, so a figure counts, and a battery that counts as empty is down
  to every level.
- Only a battery whose last answer in this run showed an outage can be down to a level. If it's
  silent, that goes by what it's reckoned to have left.
- A level gives way to rule 2. A machine with a healthy supply does go at its level on another
  battery, if something it needs has none.
- Storage is told to stop at its level, so its users go before that, even those with a healthy
  supply. If it's already down to its level, they go at once and it follows.
- Rarely, a level and the other stops keep moving each other. The plan then has that stop early.
- A restart doesn't wait for the charge to pass the machine's level.

### When it's too late
- When it's too late to stop safely, the machines that would lose power when that battery runs out
  all go as soon as they can, users first. For the planner's battery, that includes those that
  aren't on it.
- If that doesn't save one of them, it's rescued. Other machines that drain its battery go early
  too, at the last moment that saves it with its margin, and there's no warning. More important ones
  are taken only if the less important won't do. Those that are taken share one time to be off by.
- If it can be saved only without some of the margin, all that drain its battery go as soon as they
  can, and the warning stays. If nothing can save it, nobody goes early for its sake.
- Nor does anybody for a machine whose stop takes longer than the planner's batteries can last,
  though that stop might have finished unwatched.
- For those rules, its battery is whichever is too low for it: its own, the planner's or both.
- If its battery's own machines aren't enough, those on a second battery are taken too, where that
  one's running out would move more load onto the first.
- A machine that was to stay on is never stopped to save another. One with a healthy supply that was
  to be stopped for its storage's sake can be.
- A rescue counts on the stops at levels. So a level can change who's taken for one, and may spare
  its own machine. If mains could call that stop off, it spares only those that could go after it.
- Where machines on the planner's battery go early so that it can see a slow one off, those that
  aren't on it last as long as the slowest, if their own batteries allow and no machine is short.
- `watch` takes no machine for another's sake just because a reading was rounded down, or to win
  back less than a poll's time of the margin.
- While a machine is in danger, `watch` puts off no stop that it has planned. So one that was meant
  to save it still goes ahead if a later reading shows that it's too late.

### When mains might return to just some batteries
- Such a return can call off a stop that's planned for any reason, and that machine goes on draining
  its other battery. It can even call off one that's under way, which may hang and then isn't
  forced.
- So a neighbor waits for the charge that such a stop saves only if that machine is due to be off by
  the time that the neighbor would otherwise be told to stop. That's its time in the plan for that
  return, if mains came just before the machine was off.
- A neighbor's users count as neighbors, and so does any machine that must stop, if the machine
  drains the planner's batteries.
- `watch` lets a neighbor wait all the same, if that takes less than a poll's time of its margin, or
  only looks late because a reading was rounded down.
- With more than six batteries off mains, plans allow for a return to any one, or to all but one
  machine's and the planner's.

### Starting
- A battery's reserve supposes that every machine is on and is then stopped, users first, each
  taking its whole grace period and the margin. One with two supplies counts in full on each until
  that battery's last machine is off, as `other_watts` does. On the planner's batteries, both count
  until the whole closet's last machine is off.
- A battery that's too small for its reserve never allows a restart, which `check` reports.
- The settling time counts from a battery's first answer, if it has only just begun to answer.
- Restarts wait for the charge of a machine that's still stopping, but not of one that's being
  forced off, since on a dead battery that may never work.
- A machine that an earlier run stopped holds up only its own users while none of its batteries has
  answered. Another outage stops it before its storage, unless this run has stopped it already.
- A machine's `is_on` is asked at every poll, from when it's told to stop until it's started. Any
  answer but 1, or none within three polls' time, takes back an earlier 1, and so does a start.
- Each stage starts the most important machines whose needs are running, and waits for them all. A
  start that fails is tried again after 30 seconds, with whichever stage comes next. Later stages go
  ahead meanwhile.
- Every machine is taken to be running until the planner stops it. So one that was switched off by
  hand before an outage may be started after it. Take it out of the closet to keep it off.
- A machine whose state is in doubt is stopped as if it were on, and later started as if it were
  off. That's one that an earlier run stopped, that failed to start, that `is_on` found on, or whose
  batteries were all empty. A silent one doesn't count for that if another of them answers.

### From one run of `watch` to the next
- Every machine is in doubt if the last run left any off, or ended in an outage. One that wasn't
  stopped still counts as never stopped, even if its start fails. It stays in doubt through further
  restarts until its start has worked, and each of those puts what it needs in doubt again too. Any
  other restart starts nothing.
- A run that began in an outage also ends in one, until every battery has answered it. So a battery
  that stays dead has its machines stopped once more by each new run, and all others put in doubt.
- A machine whose batteries were all empty counts to later runs as one that was stopped, even if its
  turn hadn't come. A new run starts no stopped machine until its stopping time has passed, since it
  may still be on its way down.
- A new run takes up a grace period, even one whose shutdown was given up, unless the computer has
  rebooted or the period ended more than the margin ago. The stop is sent again, and the force comes
  at the original time. If that has passed, just the force is sent.
- It sends nothing for that grace period until a battery has shown the outage, or counts as empty.
  It gives that shutdown up if they answer on mains, or are only silent until the margin after its
  end.
- It first stops the users that the last run saw off once more, at once and with a new grace period,
  before it sends their storage's stop again. The storage's force doesn't wait for them.
- A grace period is saved just after its stop is sent. If that save is lost, a restart gives a new
  one. If every save since then is lost, it can take up one that had ended with the machine off.
- Stopping the planner ends its commands' process groups, and leaves the machines as they are.

### Figures
- A measurement needs a *discharge*, which is an unbroken run of answers that say that the battery
  is on battery, and don't count as empty. Three polls' silence breaks one, and so does a restart of
  `watch`, or the battery feeding nothing.
- Measuring begins at the first reading that's lower than the discharge's first. Each new low that's
  at least 10 points below that gives a measurement, which is rounded down to a tenth of a
  watt-hour, and is at least that. No discharge raises a figure above what it was when that
  discharge began.
- In a measurement, a machine may be on until its stop or its force has worked, whatever its `is_on`
  says. Its watts are shared exactly among its live batteries, and one whose latest answer is recent
  and not empty is live.
- A battery isn't measured while one that shares any of its machines is silent, or has never
  answered, unless that one's last answer showed it empty. So a measurement counts only once those
  have answered again, usually a poll later, and is dropped if its discharge ends first.
- A figure above `watt_hours` is saved and shown like any other.
- The state folder keeps the figure of a battery that has left the closet, or isn't measured.
  `forget` works on one that isn't measured.
- `watch` saves a figure without waiting for the disk, so a crash just then can lose that
  measurement.
- A recorded test is one discharge, whatever its gaps, until a reading counts as empty. Its lines
  have to be sound even after that, and a line's number counts blank lines.
- `measure` exits with 2, and changes nothing, for a bad line or a test with no measurement, as when
  its battery feeds nothing. A test that spans thousands of years is refused at the line that makes
  it too long.

### The log and the state folder
- If machines are owed a start when `watch` begins, the log names each machine none of whose
  batteries answers, and says what waits for it.
- Restarts count as waiting for charge once some machine that's owed a start has settled mains. The
  log then names the planner and each machine that holds up a start, its own or all, for want of a
  battery that's on mains with its reserve. It names one again only for a new wait, or if that one
  comes to hold up all.
- The log gives a figure when a discharge first lowers what its battery holds, and when that
  discharge ends, even by a signal that `watch` can catch. Other discharges aren't logged.
- `watch` passes on what commands print to standard error. If the reader of that or of the log
  stalls, a megabyte is kept for it, and the rest is dropped.
- A log or a state file that can't be written doesn't prevent a shutdown once `watch` is running. A
  damaged state file keeps `watch` from starting, and so does another copy that's using the folder,
  even a `measure` or a `forget`.
- `check` and `plan` can read the folder while `watch` runs. Of the other commands, only `measure`
  and `watch` make a missing one.
- A stop waits for the state file for at most a second, or a poll's time if that's less. After a
  slower save, nothing waits until one has been quick. A crash just then can forget a machine.
