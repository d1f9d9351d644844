# Reviews

## January 9, 2027: independent review

### What was tried
- The code against SPEC.md and NOTES.md, each claim against README.md, and the list of guards.
- Scenes: a stop that's moved twice before either date, presses that arrive late, dialogs whose stop
  changes while they're open, pasted rows of every shape, the last day allowed, odd route numbers,
  inviting a taken or disabled address, and the longest names in Chromium, at a phone's width too.
- The races for three minutes, which was 40,000 runs. All passed.
- The built server in three time zones, from UTC−11 to UTC+14. It took each one's own tomorrow, and
  it won't start with a misspelled zone.
- The built server with 150 routes, 3,000 stops and 3,000 releases of five moves. The slowest call
  took 0.2 s, and a new build's audit took 0.5 s.

Nothing left a moved stop unserved, split a group, or let anyone do another's job.

### Bugs, all fixed
The worst comes first.

| Input | Right answer | What it did |
|-|-|-|
| Birch moves from Route 1 to 2 on March 8, and to 3 on March 15 | Route 3's sheet says "From Route 2" | It said "From Route 1", and called a stop that had opened in between a "New stop" |
| A pasted row with a fourth column: 7:05, Elm St, 4, 12 | Refused, since either could be the riders | It saved "Elm St 4", with 12 riders |
| Bo corrects a move's riders while Ann's Amend dialog is open | The fields that she hasn't touched take his values | The time did, but the riders and the route were put back. Adjust took the time that was meant for another route |
| "Take back my mark" arrives after a release and a new change | Bo hears that it's too late | It succeeded, as if he had stopped the release |
| A bus is cut to 5 seats, and marked ready again, after the director saw its group | Refused, by rule 9 | It was released |
| Stops filtered by "Released change" | Every stop that has one | It left out those that also have a pending change |
| A stop leaves a sheet while its dialog is open, and later returns | The dialog stays closed | It opened by itself |
| A pasted "7:05 AM" whose space is a no-break one | Read as 7:05 | Refused, for no reason that could be seen |
| A route's last release starts on the last day allowed | That day is suggested | It suggested the Monday after, and then refused it |

### For the owner to decide
The review left each of these as it was. The owner has since decided them all, and NOTES.md has the
rules that now hold.

1. **A stop can still lose its bus if it's closed on one route and added to another.** Ann closed
   Birch and Bo added a Birch. Those were two groups, and hers was released without his. The app
   could warn when a stop that's closing has the name of one that's being added.
2. **A director can release a route that its planner never saw.** One gave Bo's route to themselves,
   marked it and released it. The release names them. Directors could be barred from planning.
3. **What a disabled person did still counts.** Ann's mark was used in a release after she was
   disabled, and a disabled director's invitation still let a new director in. Disabling could clear
   both.
4. **The board can overstate a wait.** Bo marked his sheet nine days ago, and Ann's withdrawal has
   just cleared that. He's listed with "changed 1 week ago" and "Reminded 1 week ago". Dating the
   wait from when the mark went would take a new saved table.
5. **Past releases show today's names.** After Route 2 became Route 9, and Bo renamed himself Cy, an
   old release read "to Route 9" and "Marked ready by Cy". A release could keep the names that it had.
6. **A group may start on a Sunday,** with only a warning, and on a holiday with none.
7. **Some pasted lines are still awkward.** With commas, "7:05, Elm, 4, 12" is a stop called "Elm, 4",
   since a name may have a comma. "7:05:00 AM" is refused.

## January 9, 2027: second review, after going ahead and moving a day

### What was tried
- The code against SPEC.md, TICKET.md and NOTES.md, and each claim against README.md.
- Moving a day: twice, back again, to blank and absurd dates, offline, with a late press or a lost
  reply, after another director moved the dialog's own release, and onto a day with an agreement.
- Other scenes: a sheet left open over midnight, typing left in another stop's dialog, odd route
  numbers and pasted lines, sorting the tables, a browser in another time zone, a phone's width, and
  random presses in Chromium as a director and as a planner.
- The built server with 150 routes, 3,000 stops and 3,000 coming releases, 1,500 of them on one day.
  Moving that day took 0.1 s, the slowest call 0.3 s, and each of four screens under a second in
  Chromium. Of four moves at once, one was made. Killed 26 times around a move, it always kept the
  day together. It refused a stranger, and a list of releases that was short or had a repeat.
- Data saved by the build from before agreements and rule 12: it was read, and its releases were
  moved and passed. A second server on the same data, and a data file cut short, both refuse to start.

### Bugs
None was found.

### For the owner to decide
The owner has since had 2, 3 and the quotes in 9 mended, and kept the rest as they are.

Each of these was seen, and broke no rule in NOTES.md. The one that could hurt most comes first.
Unless it says otherwise, Ann's Route 1 has 10 seats, and Birch leaves it for Route 2 on April 5.

1. **A stop can still lose its bus, with no warning, if it's closed and added in place of moved.**
   Ann's closing of Birch was released for April 5. Bo then added Birch to Route 2, which was released
   for April 12, so it had no bus for a week. A pending "Birch St" didn't hold up the closing of
   "Birch" either. README.md names both gaps. Should a released closing that has yet to start warn?
2. **Moving one release off a shared day can overfill a bus, and nobody is told.** Route 1 gains Ivy
   (2 riders) and loses Cedar (2) by two releases on April 12. Ann agreed to add Gum (5) before
   that, and was shown 10 riders on both sheets. Cedar's release then moved to April 19, which left
   12 riders for a week. The owner accepted the unseen sheet, but should the dialog that moves a date
   warn of seats, as the one that releases does?
3. **A director can release a group ahead of another without being shown that.** Ann added Gum (3)
   and agreed. The director picked April 12, which passed nothing. Another director moved Birch's
   release to April 19 just before the press. It was accepted, went ahead, and left 12 riders for a
   week. Rule 9 covers the group, and not the dialog's list and warnings.
4. **A stop can't be changed urgently while it has a coming release.** If Birch's road closes today,
   Ann can't change Birch, and Bo's change waits for April 5. The only way out is to bring that
   whole release forward. README.md names this limit.
5. **The agreement dialog widens a planner's choice if its date moves.** Ann chose May 3 over April 5,
   and that release moved to May 10. The dialog switched to April 5. Her first press was stopped, as
   "this has changed", and her second agreed to April 5. Should her choice follow its release?
6. **One release can keep a whole term from being put back.** With a release of Route 3 on April 7,
   April 5's releases couldn't move to April 19. The refusal says why. This is the open question in
   NOTES.md.
7. **The dialog that moves a day closes if its release drops off the page.** It was opened from the
   20th release, and another was made. The page said only "This page has changed", and quoted the
   date. Nothing moved, and a press that was already on its way still got its answer.
8. **Two people can have one name.** Cy renamed himself Ann, and a route's choice of planner listed
   "Ann" twice, with nothing to tell them apart.
9. **Some pasted lines are read wrongly, and it takes a release to mend them.** An afternoon's "2:45"
   is 2:45 AM, a name in CSV quotes keeps them, and "7:06, Oak, 4, 7:10, Fir, 5" is one stop.

## January 9, 2027: third review, where the second didn't look

### What was tried
- Scenes in which something changes under an open dialog, menu or question: releasing with the
  suggested date, agreeing, withdrawing, writing a note, editing a route and managing a person. Also
  reloading a half-filled dialog, odd riders, stops with one time, and a session that ends.
- Accounts and mail, in scenes and on the built server with a relay on loopback: odd addresses, an
  expired invitation, refused mail among good mail, a relay that's down across a restart, a changed
  ADMIN_EMAIL, and two directors demoting each other at once. In 60 tries, one was always left.
- Its data folder reached through a link, missing, replaced while in use, and out of room. Every
  save that it had confirmed was kept. It refused a wrong host name, and calls from another site.
- One group of 150 routes and 3,000 changes. The slowest call took 0.05 s, and Chromium drew the
  board in about 4 s and released the group. A sheet of 61 stops printed whole, in dark mode too.
- Backups weren't tried, since this copy of Stet lacks the tool that `stet deploy` needs.

### Bugs
One was found, and has since been fixed.

**A group can be released for another date than the one that the director read, and that can't always
be put right.**
- **Input.** It's March 1, and Birch's move from Route 1 to Route 2 has been released for April 5. Ann
  adds Gum to Route 1, and agrees to start before April 5. The director opens "Release…", which
  suggests March 8, and leaves that as it is. Just before they press "Release group", Ann drops her
  agreement.
- **Right answer.** Nothing is released, and the director is told why. They decided on March 8, and a
  release can't be undone. That's what happens if they typed March 8 themselves, or if the press beats
  the news of Ann's change to their page. Rule 9 doesn't name the date, but no owner would want a
  release on a day that nobody chose.
- **What it did.** The date in the dialog turned into April 5, and the first press released the group
  for that day. Moving it to March 8 was then refused, since it now follows Birch's release. So Gum
  waits four weeks for a bus, unless Birch's move is brought forward too. In Chromium, on the built
  server, a click or Enter went through even at the instant that the date changed.
- **The date was also swapped, and the first press accepted,** in these cases:

| While the dialog is open | The director read | It was released for |
|-|-|-|
| Ann takes back her mark, and marks the sheet ready without agreeing | March 8 | April 5 |
| Ann, who had only marked it ready, agrees. Only a click in about the next second was stopped | April 5 | March 8, ahead of Birch's move, with 12 riders for 10 seats |
| Ann hasn't agreed, and Birch's release is moved to May 3 | April 5 | May 3 |
| With no coming release, midnight passes on Sunday, March 7 | March 8 | March 15 |

### For the owner to decide
The owner has since had 1 mended, and kept the rest as they are.

Each of these was seen, and broke no rule in NOTES.md. The one that could hurt most comes first.

1. **A planner can mark ready a change that was never on their screen.** Ann had Route 1 open at its
   "Today" tab when Cy moved Fir onto it. She was told of "1 pending change", and her first press
   marked it ready, though Fir wasn't shown. Should "Mark ready" be only on the "Revised" tab?
2. **A director isn't told when mail can't help.** The relay refused a reminder and an invitation for
   good, but both calls succeeded, and the planner counted as reminded. A planner whose invitation had
   expired was still just "Invited", and was reminded of a sheet that they couldn't sign in to see.
3. **A new ADMIN_EMAIL adds a director even while others can sign in.** README.md gives that only as
   the way back in. The old account stays a director, and both are called "Director".
4. **A route can't be edited while its planner is disabled,** unless it's handed on too. Changing
   only its seats gets "Choose one of the options" under a blank choice of planner.
5. **Typing 9223372036854775807 as a new stop's riders makes the page panic.** No real count comes
   near that, so it isn't listed as a bug.
