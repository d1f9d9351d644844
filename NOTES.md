# Notes

## Open questions
None.

## Rules that must always hold
1. Pending changes that share a route, directly or through other changes, are one group. A group is
   released whole and by itself, with one starting date, or not at all.
2. A group is released only by a director, and only when every route in it is marked ready.
3. Only a route's planner can mark it ready, take that mark back, give or drop its agreement, or
   write its note.
4. Any new change to a route clears its mark. So does withdrawing one, or editing the route.
5. A moved stop is never left unserved: it's on its old route until the starting date, and on its
   new route from that date. Whichever release goes first, it's never on two routes.
6. Nobody can record a move as a pending closing on one route and a pending addition of the same
   name on another. Case and extra spaces don't make a name different.
7. A stop on a route's sheet changes only by a release. A new route comes with the stops that it
   already serves, which count from that moment.
8. A release never starts in the past. A group starts ahead of one released before it only if they
   change no stop in common, and the planner of every route that they share agreed.
9. Moving one release's date, or a whole day's, never changes the order of two releases that share
   a route. One may reach the other's date, and go back, but not pass it. A day's releases all move,
   or none does.
10. What has been released is never rewritten, and nor is the date of a release that has started. It
    always names its routes and people as they were when it was made.
11. People decide only on what they were shown, and are refused if it has changed since.
    - A planner who marks a sheet ready, agrees or takes either back decides on its pending changes,
      and on the route's number, name and seats. An agreement also goes by the route's coming dates.
      They can mark it or agree only while those changes are on their page.
    - A director who releases a group decides on the same for each of its routes, and on the date
      that they read, the releases that it goes ahead of and its seat warnings, with their dates.
    - A director who moves a day decides on just the releases that the day had.
12. A route is retired only once it has no stops, no pending changes and no release yet to start.
    That can't be undone.
13. Only people whom a director has invited can see where children wait for a bus. Nobody joins by
    an invitation from someone who's no longer an active director.

## Other rules
Who may do what:
- A **visitor** can only sign in, or ask for a link to choose a password.
- A **planner** sees every route, group and release, and which marks agree to an early start.
- A **director** also adds, edits and retires routes, sends reminders, and invites and disables
  people.

Changes and sheets:
- A change adds a stop, closes one, moves one to another route, or adjusts its name, time or riders.
- A stop has at most one pending change. Amending it replaces it, and counts as a new change.
- If someone changes a stop while your Amend dialog is open, the fields that you haven't touched take
  their values.
- A closing and an addition of one name are refused even if other changes join their routes. The
  message names the other route and its planner. Such a pair is allowed on one route.
- A sheet has one run, and lists its stops in order of pickup time. An afternoon run that differs
  has to be a route of its own.
- More riders than seats is a warning, and stops nothing.
- A sheet has a tab for today, for each starting date to come, and for its pending changes. A
  starting date's tab marks what differs from the day before. Past sheets aren't shown, but the list
  of releases has every change.

Marks and waits:
- Only a sheet that has pending changes can be marked ready.
- On any tab but the revised one, a waiting sheet offers its planner "Show the revised sheet" in
  place of "Mark ready". The rest of their buttons work from any tab.
- A planner can leave a note on a sheet that isn't ready. It goes when they mark the sheet ready,
  when its last change is withdrawn, or when the route is edited.
- A sheet's wait begins when it goes from ready, or from having no changes, to waiting, whatever the
  cause. It begins again when the route gets another planner, and nothing else restarts it. The
  sheet itself says when its latest change was recorded.
- "Waiting on" says when each planner's longest wait began and how long ago that was, and puts the
  longest first. It shows a reminder only if it was sent since then.
- A planner can be reminded once an hour. The mail names their waiting routes, and no stops.
- The board puts groups that wait for you first, and then those that are ready. A group of more
  than ten routes has no diagram.

Going ahead of a coming release:
- With their mark, a planner may choose one of the route's coming starting dates, and agree to start
  before it. A date is offered only if no release of the route, on or after it, changes a stop that
  the sheet's pending changes do. Otherwise the sheet names that stop to its planner.
- Before agreeing, they're shown the sheet that would run before each date from the chosen one on,
  and the revised sheet, each with the pending changes marked, its riders and any seat warning.
- An agreement follows the releases that it covers, even if their dates move. It's shown with the
  date of the first of them that has yet to start, and not at all once they all have. If a release
  that it doesn't cover has moved to that date, it says that it covers only part of it.
- Changing or dropping an agreement leaves the sheet ready, since the same moment.
- If a release after tomorrow holds a group back, its card gives the earliest date and the reason for
  that date: the stops in common, or else the routes and planners that haven't agreed, whether or not
  they're ready. Refusing an earlier date says the same.

Releasing:
- A group may start on any day of the week or year, since the app has no school calendar.
- The release dialog suggests the first Monday that's allowed, or the first day if no Monday is.
  Only opening it again suggests another. If its date is no longer allowed, a press says why.
- For a date that's allowed, it lists the releases that the group would go ahead of. It warns of each
  sheet of the group's routes that would be overfull from then on, with its dates.
- If those change while they're on show, the next press is refused once. The dialog stays open with
  the new ones, and the director may press again.
- What's coming is listed in order of date, and the list of releases is newest first. It says which
  releases a group went ahead of, by the dates that they have now, and whose agreement that took.
- Where a route's number has changed since a release, that list also says what it is now. Every other
  screen uses today's names, including the board's "Coming up".

Moving a date:
- The dialog warns of seats, for one release or a whole day. It names each of their routes that would
  be overfull from the earlier of the two dates through the day before the later, with those days and
  how many riders too many, even if it would be overfull without the move. It warns of nothing for a
  date that isn't allowed.
- If other releases start on the same day, it offers to move them all, and says how many the day has.
  That starts switched off. Choosing it lists each of them by its routes, oldest first, named as in
  the list of releases.
- Once a day is chosen, the dialog stays with it, even if someone moves the release that it was
  opened from. It never falls back to moving that one alone.
- A day's releases may join a day that has others, and each is still a release of its own.
- A message says how many moved, and to when. Saving the date that they have changes nothing, and
  says so.
- For a whole day, the date picker greys out no days, so that a refusal can give the reason. If
  another release is in the way, that gives its date and the routes that they share, by today's
  numbers.

Routes and people:
- No two running routes have the same number, whatever its case. Retiring a route frees its number.
- A disabled planner keeps their routes until a director hands them on, and their marks still count.
- An invitation can't be withdrawn while its planner has routes.
- Disabling a director, or making them a planner, also disables everyone whose latest invitation
  they sent and who hasn't accepted it. To let such a person in, a director enables them and invites
  them again. Enabling the sender enables nobody else. A link that still reaches them from the old
  invitation is refused, and says to ask to be invited again.

Pasted stops:
- Between tabs, there have to be just three columns. Between commas, all but the first part and the
  last are the name, but a line of four or more parts is refused if its last two are whole numbers.
- A column that's wholly in double quotes loses them, between commas or tabs, with or without spaces
  around it. Inside it, a comma is only text, and a doubled quote is one quote. Other quotes stay.
- A time may have seconds only if they're 00.

Data that an earlier build saved:
- A new build won't start on data in which a stop's releases don't follow on from each other, or
  end on a route that doesn't run. Its log names the rule, and the data is left as it was.
- A closing and an addition of one name that are both already pending may stay, and be released. An
  amendment that would keep them a pair is refused.
- An invitation that has no recorded sender works until it expires.
- A mark from before there were agreements agrees to nothing.
- A release that saved no names shows today's.
- A sheet that was waiting before waits were saved counts from the newest change that it had then.
