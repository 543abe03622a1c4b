# Notes

## Open questions
- **What if a machine has a healthy supply, but its storage doesn't?** SPEC.md's first two rules
  then leave only one course, which is to let the storage crash while it's in use. We put the data
  first: the user is stopped too, just before the storage's last safe moment. It's the one
  exception to rule 2, and a closet that's wired that way gets a warning.
- **What's a healthy supply?** We take it to be a battery that says it's on mains power.
- **How long is a grace period?** We take it to be the machine's stopping time.

## Rules that must always hold
1. My storage is never told to stop until its users have stopped or used up their grace period.
2. A machine with one healthy supply stays on, as long as whatever it needs has one too.
3. Nothing restarts until the charge would cover another complete shutdown, or before what it needs
   is running.
4. No machine is forced off until it has been told to stop and has had its whole grace period.
5. If the batteries held enough for a shutdown when the power failed, no machine loses power while
   it's running.
6. Whatever the planner stopped comes back, even if the planner itself was restarted meanwhile.
