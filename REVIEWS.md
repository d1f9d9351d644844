# Reviews

## January 9, 2027: independent review

### What was tried
- The code against SPEC.md and NOTES.md, each claim against README.md, and the list of guards.
- Scenes: a stop that's moved twice before either date, presses that arrive late, dialogs whose stop
  changes while they're open, pasted rows of every shape, the last day allowed, odd route numbers,
  inviting a taken or disabled address, and the longest names in Chromium, at a phone's width too.
- The races for three minutes, which was 40,000 runs. All passed.
- The built server in three time zones, from UTC−11 to UTC+14. It took each one's own tomorrow, and
  it won't start with a misspelled zone.
- The built server with 150 routes, 3,000 stops and 3,000 releases of five moves. The slowest call
  took 0.2 s, and a new build's audit took 0.5 s.

Nothing left a moved stop unserved, split a group, or let anyone do another's job.

### Bugs, all fixed
The worst comes first.

| Input | Right answer | What it did |
|-|-|-|
| Birch moves from Route 1 to 2 on March 8, and to 3 on March 15 | Route 3's sheet says "From Route 2" | It said "From Route 1", and called a stop that had opened in between a "New stop" |
| A pasted row with a fourth column: 7:05, Elm St, 4, 12 | Refused, since either could be the riders | It saved "Elm St 4", with 12 riders |
| Bo corrects a move's riders while Ann's Amend dialog is open | The fields that she hasn't touched take his values | The time did, but the riders and the route were put back. Adjust took the time that was meant for another route |
| "Take back my mark" arrives after a release and a new change | Bo hears that it's too late | It succeeded, as if he had stopped the release |
| A bus is cut to 5 seats, and marked ready again, after the director saw its group | Refused, by rule 9 | It was released |
| Stops filtered by "Released change" | Every stop that has one | It left out those that also have a pending change |
| A stop leaves a sheet while its dialog is open, and later returns | The dialog stays closed | It opened by itself |
| A pasted "7:05 AM" whose space is a no-break one | Read as 7:05 | Refused, for no reason that could be seen |
| A route's last release starts on the last day allowed | That day is suggested | It suggested the Monday after, and then refused it |

### For the owner to decide
The review left each of these as it was. The owner has since decided them all, and NOTES.md has the
rules that now hold.

1. **A stop can still lose its bus if it's closed on one route and added to another.** Ann closed
   Birch and Bo added a Birch. Those were two groups, and hers was released without his. The app
   could warn when a stop that's closing has the name of one that's being added.
2. **A director can release a route that its planner never saw.** One gave Bo's route to themselves,
   marked it and released it. The release names them. Directors could be barred from planning.
3. **What a disabled person did still counts.** Ann's mark was used in a release after she was
   disabled, and a disabled director's invitation still let a new director in. Disabling could clear
   both.
4. **The board can overstate a wait.** Bo marked his sheet nine days ago, and Ann's withdrawal has
   just cleared that. He's listed with "changed 1 week ago" and "Reminded 1 week ago". Dating the
   wait from when the mark went would take a new saved table.
5. **Past releases show today's names.** After Route 2 became Route 9, and Bo renamed himself Cy, an
   old release read "to Route 9" and "Marked ready by Cy". A release could keep the names that it had.
6. **A group may start on a Sunday,** with only a warning, and on a holiday with none.
7. **Some pasted lines are still awkward.** With commas, "7:05, Elm, 4, 12" is a stop called "Elm, 4",
   since a name may have a comma. "7:05:00 AM" is refused.
