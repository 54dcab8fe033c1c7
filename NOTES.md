# Notes

## Open questions
None.

## Rules that always hold
An account is a volunteer's, a coordinator's or an admin's. In each count, a volunteer can have one job, as a counter or as a decoy.

| Who | Sees before the close | Does |
|-|-|-|
| A counter | The briefing, and their own zone, team and total | Sends and corrects that total |
| A decoy | The briefing, and their own spot and answer | Says when they're at their spot and when they're home, and answers the follow-up |
| A coordinator | Everything | Sets up counts, by hand or from a roster, places decoys, enters a total for a team, moves a count on, and invites or disables volunteers |
| An admin | What a coordinator sees | What a coordinator does, and gives out roles |
| A coordinator or an admin with no job, who has been on a team since the night started | The name, date, briefing and stage, and why they can't run it | Nothing in that count |
| Anyone else | Nothing, even after the close | Nothing |

1. A counter, whatever their role, can't learn who the decoys are, where they are or what they answered until the count closes. Nor does what the app remembers of past jobs and roles tell them, and a roster tells nothing about the decoys to anyone who doesn't run the count.
2. Nobody is both a counter and a decoy in one count at the same time.
3. Only a coordinator who runs a count can set it up or move it on. Nobody runs a count while they're its decoy or on one of its teams, or once they've been on one of its teams during or after the night.
4. Nobody who could have seen where a count's decoy is ever joins one of its teams. That's anyone who has ever been its decoy, or been able to run it, even during planning.
5. A count goes from planning to the night, to the follow-up, to closed. It never skips a stage or goes back.
6. A zone has one total, which is a number with no names. Only its team or a coordinator can send it, between the start of the night and the close.
7. Only a decoy can give their answer, and only during the follow-up. Only they can say where they are.
8. Once the follow-up opens, no decoy is added, moved or removed, so nobody can pick the answers that they like.
9. A count closes only when every zone has a total, and nothing in it changes afterward. Someone whom it shows keeps that name, even if it's misspelled, and in later counts too.
10. Found decoys are taken out of their zone's total, and what's left is divided by the share of decoys who were found. The low estimate treats every uncertain decoy as found, and the high one treats them all as missed.
11. The allowance for chance is the square root of the number of decoys that the estimates use, rounded up. Lowest likely is the low estimate as if that many more had been found, and highest likely is the high one as if that many fewer had.
12. A case in which no decoy was found has no scaled figure, even allowing for chance.
13. No estimate is below the number of people who were seen. Lowest likely is never above the low one, the low above the high, or the high above highest likely.
14. The screen and the download give the same figures, to the same people.
15. An import does exactly what its preview listed, or saves nothing and mails nobody. It only adds, and only what could be added by hand. Importing the same roster again changes nothing and mails nobody.
16. No row of a roster is lost without a word.
17. No zone is added, copied, imported or renamed with the name of another in its count. Case doesn't count, and any run of white space compares as one space.
18. A decoy who has checked in is still out until they say that they're home, and a repeated tap or a move never hides that, or where they checked in. One who is moved is shown at their earlier spot until they check in again. Coordinators are warned of each such decoy during the follow-up. The confirmations for removing one and for closing the count name them, with the spot that they reached and when, and say that someone should contact them. The coordinator can still go ahead, but a removal is refused, with the reason, if the decoy arrived after its confirmation opened and is still out.
19. Until the close, those who run a count, and nobody else, see "Can't sign in" beside each of its counters and decoys who can't, and a warning on the overview that names them all. That's anyone whose account is disabled, whose invitation was withdrawn, or who hasn't accepted and has no working link. A link ends a week after it's sent, or for good when its account is disabled. A screen that's open when the week ends may need reloading.

## Other rules

### Counts, zones and totals
- "Next morning" is when a coordinator opens the follow-up. A count's date is only a label, and no count moves on by the clock. One whose date has passed can still be run, with a warning, so that a paper count can be entered later.
- A count needs at least one zone before it can move on, and can only be deleted while it's being planned.
- Removing a zone frees its team. A zone that has decoys or a total can't be removed.
- Two zones that an earlier release saved with the same name both stay. Either can be edited if its name is left exactly as it is, or renamed apart. Copying takes the older one, and a roster's row that fits both is a problem, even if it spells one exactly or is already in place.
- Sending another total replaces the first, and only a coordinator can clear one. A coordinator enters 0 if nobody walked the zone.
- A tally's buttons work while a total is being sent, and those presses need sending again. They do nothing while the field holds something that isn't a total.

### People
- Only a volunteer whose account isn't disabled can be given a job, and they can be given one before they accept an invitation.
- A change of role is never refused because of a count. A decoy who is promoted stays just a decoy in that count, and runs it only if someone else removes them.
- Someone who left a team during planning can run that count. Someone who left later sees what its counters see after the close if they're a coordinator or an admin, and nothing if they're a volunteer with no job.
- Someone who could know a spot isn't offered for that count's teams, but is still offered as a decoy. That goes by their role, even if their account was disabled or they hadn't accepted their invitation.
- Any coordinator can disable a volunteer or withdraw their invitation, at any stage. Their name and jobs stay, and no estimate changes. Inviting a withdrawn address again, by hand or by a roster, makes a new account with no past.
- Inviting someone again before they've accepted sends a new link, and saves the name that was typed. If a closed count shows them, any other name is refused.

### Decoys
- Checking in is optional, has no effect on the estimates, and is only ever shown to that decoy and to those who run the count.
- "I'm at my spot" and "I'm home safe" are side by side, and neither ever takes the other's place or asks first. The one that's already true is dimmed, and does nothing.
- If a decoy's zone or spot changes before their press of "I'm at my spot" arrives, or while their screen is open, they're told and have to press again.
- Opening the follow-up emails each decoy a link to the form. The mail doesn't name their zone or spot.

### Results
- A decoy who never got to their spot can say so, as a fourth answer, and is left out of both estimates.
- The results say how many decoys never answered. They point out each zone whose total is smaller than the number of decoys found in it, and those decoys still count as found.
- A coordinator sees a provisional estimate during the follow-up, once every zone has a total.
- Lowest and highest likely are under the low and high estimates wherever those are shown. The working and the download give the whole allowance, even where there weren't that many decoys to add or take away.
- After the close, everyone who took part in a count sees its decoys, with names, spots, answers and notes. The follow-up form says so.

### Rosters
- A file has to be UTF-8, or UTF-16 with a byte-order mark. A quote in the middle of a cell is kept as it's typed.
- The header is the first row that isn't blank, and is row 1. It can't name one of the six columns twice. A row is blank if its only text is in ignored columns, and blank rows don't count toward the 5,000.
- A row with text past the header's last cell is a problem, even if it would otherwise be blank or already in place, and that reason comes before any other. Blank cells there are fine.
- A preview points out each row, from the header on, that has a cell of more than one line, or one that starts with the roster's separator, as two ditto marks in one row make. It does so once for a row, even if that's blank or has a problem.
- A new zone takes its first spelling, and the route from any of its rows, which have to agree. Rows for one address have to agree on the job, zone and spot.
- Someone who has exactly the job that their rows give counts as one row that's already in place. A different job is a problem. A row with several problems is listed once, with the first.
- A spot, a route or a name is compared exactly with the saved one, apart from the spaces around it. The preview points out a route or a name that differs, and a blank one never does.
- While the site can't send email, a row with an unknown address is a problem, as inviting by hand is refused.
- An import is stopped by any change to the zones, invitations, jobs or problems that its preview listed, even to how a name is spelled there, and a fresh preview is shown. A change to what was only pointed out doesn't stop it.
- A preview lists people by address. The accounts that an import adds show nothing of the roster's order, though any coordinator sees them under People.
- The mail about a job has the count's name, its date and a link, and is the same for counters and decoys. It isn't sent if, by the time that it can go, that person has no job in the count or is disabled, or the count has closed.
