# Notes

## Open questions
None.

## Rules that always hold
An account is a volunteer's, a coordinator's or an admin's. In each count, a volunteer can have one job, as a counter or as a decoy.

| Who | Sees before the close | Does |
|-|-|-|
| A counter | The briefing, and their own zone, team and total | Sends and corrects that total |
| A decoy | The briefing, and their own spot and answer | Says when they're at their spot and when they're home, and answers the follow-up |
| A coordinator | Everything | Sets up counts, by hand or from a roster, places decoys, enters a total for a team, moves a count on, invites volunteers |
| An admin | What a coordinator sees | What a coordinator does, and gives out roles |
| A coordinator or an admin with no job, who has been on a team since the night started | The name, date, briefing and stage, and why they can't run it | Nothing in that count |
| Anyone else | Nothing, even after the close | Nothing |

1. A counter can't see who the decoys are, where they are or what they answered until the count closes. That holds whatever their role.
2. Nobody is both a counter and a decoy in one count at the same time.
3. Only a coordinator who runs a count can set it up or move it on. Nobody runs a count while they're its decoy or on one of its teams, or once they've been on one of its teams during or after the night.
4. A count goes from planning to the night, to the follow-up, to closed. It never skips a stage or goes back.
5. A zone has one total, which is a number with no names. Only its team or a coordinator can send it, between the start of the night and the close.
6. Only a decoy can give their answer, and only during the follow-up. Only they can say where they are.
7. Once the follow-up opens, no decoy is added, moved or removed, so nobody can pick the answers that they like.
8. A count closes only when every zone has a total, and nothing in it changes afterward, including the names that it shows.
9. Found decoys are taken out of their zone's total. What's left is divided by the share of decoys who were found.
10. The low estimate treats every uncertain decoy as found, and the high one treats them all as missed.
11. A case in which no decoy was found has no scaled figure, even allowing for chance.
12. No estimate is below the number of people who were seen. Lowest likely is never above the low one, the low above the high, or the high above highest likely.
13. Nobody who could have seen where a count's decoy is ever joins one of its teams. That's anyone who has ever been its decoy, or been able to run it, even during planning.
14. What the app remembers of past jobs and roles tells a counter nothing about the decoys.
15. An import does exactly what its preview listed, or saves nothing and mails nobody.
16. An import only adds, and only what could be added by hand. Importing the same roster again changes nothing and mails nobody.
17. A roster tells someone who doesn't run the count nothing about its decoys.
18. The allowance for chance is the square root of the number of decoys that the estimates use, rounded up. Lowest likely is the low estimate as if that many more had been found, and highest likely is the high one as if that many fewer had. Only the share found changes, and the low and high estimates don't.
19. The screen and the download give the same figures, to the same people.
20. A repeated tap or a move never hides that a decoy is still out, or where they checked in.
21. Until the close, those who run a count are shown each of its people who can't sign in, and nobody else is shown that.
22. No zone is added, copied, imported or renamed with the name of another in its count. Case doesn't count, and any run of white space compares as one space.
23. No row of a roster is lost without a word.

## Other rules
- A decoy who never answers is uncertain, so silence widens the range. The results say how many there were.
- A decoy who never got to their spot can say so, as a fourth answer, and is left out of both estimates.
- A zone whose total is smaller than the number of decoys found in it has zero people, and never fewer. Its decoys still count as found, and the results point it out.
- A coordinator can enter a missing total for a team, or 0 if nobody walked the zone.
- "Next morning" is when a coordinator opens the follow-up. A count's date is only a label, and no count moves on by the clock.
- After the close, everyone who took part in a count sees its decoys, with names, spots, answers and notes. The follow-up form says so. Nothing is public.
- Someone whom a closed count shows keeps that name, even if it's misspelled, and in later counts too.
- Estimates are rounded to the nearest person, and a half rounds up.
- Lowest likely stops at all the decoys found, where it's the people seen.
- Highest likely has no figure if the high case found no more decoys than the allowance. The working and the download give the whole allowance, even where there weren't that many decoys to add or take away.
- Lowest and highest likely are under the low and high estimates wherever those are shown, including a coordinator's overview.
- Two zones that an earlier release saved with the same name both stay. Either can be edited if its name is left exactly as it is, or renamed apart. Copying takes the older one, and a roster's row that fits both is a problem, even if it spells one exactly or is already in place.
- A count can only be deleted while it's being planned.
- Anyone can create a volunteer's account. Only a volunteer whose account isn't disabled can be given a job, and they can be given one before they accept an invitation.
- A decoy who is promoted stays just a decoy in that count, and can still check in and answer. They run it if someone else removes them.
- Someone who left a team during planning can run that count. Someone who left later sees what its counters see after the close if they're a coordinator or an admin, and nothing if they're a volunteer with no job.
- Someone who could know a spot isn't offered for that count's teams, but is still offered as a decoy. That goes by their role, even if their account was disabled or they hadn't accepted their invitation. Inviting an address again after withdrawing it makes a new account with no past, since the old one never signed in.
- Rules 3 and 13 go count by count, and never keep a role from being changed. In counts that were saved before the app had them, the jobs and roles held at the upgrade count as held, and earlier ones are unknown.
- Disabling an account, or withdrawing an invitation, leaves that person's jobs and name in place, and changes no estimate. Any coordinator can do either to a volunteer, at any stage.
- Until the close, those who run a count see "Can't sign in" beside each counter and decoy whose account is disabled, whose invitation was withdrawn, or who hasn't accepted a week after they were last invited. A warning on the overview names them all. A screen that's open when the week ends may need reloading.
- Enabling an account clears its mark, unless that person hasn't accepted. Disabling ended their link, so they stay marked until they're invited again.
- Inviting someone again before they've accepted sends a new link, starts a new week, keeps their jobs, and saves the name that was typed. If a closed count shows them, any other name is refused.
- Removing a zone frees its team. A zone that has decoys or a total can't be removed.
- A total is from 0 to 99,999. Sending another replaces it, and only a coordinator can clear one.
- A tally's buttons work while a total is being sent, and those presses need sending again. They do nothing while the field holds something that isn't a total.
- A count needs at least one zone before it can move on. One whose date has passed can still be run, with a warning, so that a paper count can be entered later.
- A coordinator sees a provisional estimate during the follow-up, once every zone has a total.
- Checking in is optional, has no effect on the estimates, and is only ever shown to that decoy and to the coordinators who run the count. During the follow-up, coordinators are warned of each decoy who reached their spot and hasn't said that they're home.
- "I'm at my spot" and "I'm home safe" are side by side, and neither ever takes the other's place or asks first. The one that's already true is dimmed, and does nothing.
- A decoy is still out if they've checked in and haven't since said that they're home. The confirmations for removing one and for closing the count name each such decoy, with the spot that they reached and when, and say that someone should contact them. The coordinator can still go ahead.
- If a decoy arrives after the confirmation for removing them has opened, and is still out, going ahead removes nobody, and the coordinator is told why.
- A decoy whose zone or spot changes after they've checked in is shown as at their earlier spot, and still out, until they check in again. A check-in that doesn't say which spot it was for, as the first release's don't, is for the one that they had until the move. If their spot changes before their press arrives, or while their screen is open, they're told and have to press again.
- Opening the follow-up emails each decoy a link to the form. The mail doesn't name their zone or spot.
- A roster's header is its first row that isn't blank, and is row 1. A row is blank if it has nothing in the six columns that are read, or past the header's last cell, and blank rows don't count toward the 5,000. A header that names one of the six twice can't be read.
- A quote in the middle of a roster's cell is kept as it's typed. A file has to be UTF-8, or UTF-16 with a byte-order mark.
- A preview points out each row, from the header on, that has a cell of more than one line, or one that starts with the roster's separator, as two ditto marks in one row make. It does so once for a row, even if that's blank or has a problem, and the import can go ahead.
- A row with text past the header's last cell is a problem, even if it would otherwise be blank or already in place. That reason comes before any other. Blank cells there are fine. An unquoted comma whose text lands under a later header cell isn't caught.
- A roster invites someone again if their invitation was withdrawn, and the preview lists them. Their old job stays, marked "Can't sign in", until someone removes it. A roster doesn't renew an invitation that has run out.
- A row with several problems is listed once, with the first. Rows that agree about one person count as one row that's already in place.
- A roster's spot, route or name is compared exactly with the saved one, apart from the spaces around it. A blank route or name never differs.
- While the site can't send email, a row with an unknown address is a problem, as inviting by hand is refused.
- An import is stopped by any change to the zones, invitations, jobs or problems that its preview listed, even to how a name is spelled there. A change to what was only pointed out doesn't stop it.
- A preview lists people by address. The accounts that an import adds show nothing of the roster's order, though any coordinator sees them under People, as they would if they were invited by hand.
- The mail about a job from an import isn't sent if, by the time that it can go, that person has no job in the count or is disabled, or the count has closed.
