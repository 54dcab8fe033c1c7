# Notes

## Open questions
The brief doesn't settle these. Each says what the app does for now.

### To settle before a real count
Each of these can spoil the secret, the estimate or the care of a decoy.

- **May someone who has seen a secret join a team?** Yes. A decoy who is removed, or a coordinator who is demoted, can be put on any team of that count, with no warning. To refuse, the app would have to remember past jobs and roles, and someone who was made a decoy by mistake could then never be a counter in that count.
- **May a promoted counter run their count once they're off its team?** Yes. If another coordinator takes them off, or removes their zone, they see every decoy and answer, and can still change the total that they sent. They could be kept out until the close instead.
- **May a decoy be made a coordinator?** Yes. They then run that count, so they can read the other answers and the estimate, change their own answer, and close it. They could stay just a decoy there, as a promoted counter stays a counter.
- **Should a job outlast its account?** It does, and the count's screens don't say so. A decoy whose invitation is withdrawn can't answer and is taken as uncertain, which in one trial turned an estimate of 98 into 97 to 147. Inviting that address afterward makes a second account, which has no job and can be put on a team. Coordinators could be warned, or withdrawing could free the job until the follow-up opens.
- **May any coordinator disable a volunteer during a count?** Yes, even a promoted counter. That keeps a decoy from answering, which gets around rule 7. It could be left to admins while a count is under way.
- **Who looks out for a decoy who is still out when they're removed, or when the count closes?** Nobody is reminded. Removing them erases their check-in, and no screen shows one after the close. Both confirmations could name them, or the warning could stay.

### The rest
- **What about a decoy who never answers?** They're treated as uncertain, so silence widens the range and isn't guessed at. The results say how many there were.
- **What about a decoy who never got to their spot?** They can say so, as a fourth answer, and are left out of both estimates. Otherwise they'd have to say "missed", which would inflate the figure.
- **What if a zone's total is smaller than the number of decoys found in it?** That zone has zero people, and never fewer, so it can't cancel people who were seen elsewhere. Its decoys still count as found. The results point it out.
- **What about a zone with no total?** The count can't close. A coordinator can enter the total for the team, or 0 if nobody walked the zone.
- **When is "next morning"?** When a coordinator opens the follow-up. A count's date is only a label, and nothing happens by the clock.
- **Who sees the decoys after the close?** Everyone who took part in that count, with names, spots, answers and notes. The follow-up form says so. Nothing is public.
- **Can a misspelled name be corrected after the close?** No. Rule 8 is taken to cover names, so someone whom a closed count shows keeps that name in later counts too.

## Rules that always hold
An account is a volunteer's, a coordinator's or an admin's. In each count, a volunteer can have one job, as a counter or as a decoy.

| Who | Sees before the close | Does |
|-|-|-|
| A counter | The briefing, and their own zone, team and total | Sends and corrects that total |
| A decoy | The briefing, and their own spot and answer | Says when they're at their spot and when they're home, and answers the follow-up |
| A coordinator | Everything | Sets up counts, places decoys, enters a total for a team, moves a count on, invites volunteers |
| An admin | What a coordinator sees | What a coordinator does, and gives out roles |
| Anyone else | Nothing, even after the close | Nothing |

1. A counter can't see who the decoys are, where they are or what they answered until the count closes. That holds even if the counter is made a coordinator meanwhile, for as long as they're on a team.
2. Nobody is both a counter and a decoy in one count at the same time.
3. Only a coordinator who isn't on one of its teams can set up a count or move it on.
4. A count goes from planning to the night, to the follow-up, to closed. It never skips a stage or goes back.
5. A zone has one total, which is a number with no names. Only its team or a coordinator can send it, between the start of the night and the close.
6. Only a decoy can give their answer, and only during the follow-up. Only they can say where they are.
7. Once the follow-up opens, no decoy is added, moved or removed, so nobody can pick the answers that they like.
8. A count closes only when every zone has a total, and nothing in it changes afterward, including the names that it shows.
9. Found decoys are taken out of their zone's total. What's left is divided by the share of decoys who were found.
10. The low estimate treats every uncertain decoy as found, and the high one treats them all as missed.
11. A case in which no decoy was found has no scaled figure.
12. No estimate is below the number of people who were seen, and the low one is never above the high one.

## Other rules
- Estimates are rounded to the nearest person, and a half rounds up.
- No two zones of a count have the same name, whatever their case or spacing.
- A count can only be deleted while it's being planned.
- Anyone can create a volunteer's account. Only a volunteer whose account isn't disabled can be given a job, and they can be given one before they accept an invitation.
- Disabling an account, or withdrawing an invitation, leaves that person's jobs and name in place.
- Inviting someone again before they've accepted sends a new link, and saves the name that was typed. If a closed count shows them, any other name is refused.
- Removing a zone frees its team. A zone that has decoys or a total can't be removed.
- A total is from 0 to 99,999. Sending another replaces it, and only a coordinator can clear one.
- A tally's buttons work while a total is being sent, and those presses need sending again. They do nothing while the field holds something that isn't a total.
- A count needs at least one zone before it can move on. One whose date has passed can still be run, with a warning, so that a paper count can be entered later.
- A coordinator sees a provisional estimate during the follow-up, once every zone has a total.
- Checking in is optional, has no effect on the estimates, and is only ever shown to that decoy and to the coordinators who run the count. During the follow-up, coordinators are warned of each decoy who reached their spot and hasn't said that they're home.
- A decoy whose zone or spot changes after they've checked in is shown as at their earlier spot, and still out, until they check in again. If it changes before their press arrives, or while their screen is open, they're told and have to press again.
- Opening the follow-up emails each decoy a link to the form. The mail doesn't name their zone or spot.
