# Reviews

## 2027-01-08, at 69a46a3

### What was tried
- **The built server:** 150 random counts against a separate model of all four figures, with answers sent at once and a restart; a kill while totals were being sent; a relay that refuses or delays some addresses; a count of 5,000 zones and 5,000 decoys from import to close; and odd rosters, addresses, zone names and dates.
- **The page, in Chromium and in scenes:** pasting a roster and choosing a file, picking a team on a slow link, closing and reading the results at 320 pixels, the download, and tallies, check-ins and answers with lost replies, reloads and someone else's changes.

No wrong arithmetic, lost total, panic or slow step turned up, and no query gave a decoy away.

### Bugs
**1. Two zones can have the same name, if its spacing differs.**
- Input: a count has the zone `North Park`. Add `North  Park` (two spaces, or a no-break space) by hand, or import this, where Di is a volunteer:

      zone,email,job,spot
      North  Park,di@example.com,decoy,Gate

- Right: by hand it's refused, and the roster places Di in the saved zone. NOTES.md says "No two zones of a count have the same name, whatever their case or spacing."
- Seen: a second zone is added, and the Zones screen shows two rows that both read "North Park". Di is in the one with no team. Once the follow-up opens, she can't be moved, that zone can't be removed, and the count can't close until it has a total. With the team's total of 3, 0 for the twin, and Di answering "counted", the estimate is 3 and should be 2, since she's never taken out of the total that she's in.

**2. Ditto marks in a pasted roster drop a person, with no warning.**
- Input: Harbor is saved. Paste these cells, with a tab for each `→`. Bo's and Cy's phone cells each hold just `"`.

      zone→name→email→job→spot→phone
      Harbor→Bo→bo@example.com→counter→→"
      Harbor→Cy→cy@example.com→decoy→Gate→"
      Harbor→Di→di@example.com→counter→→556

- Right: three jobs, or else a problem or a remark about row 2. README.md says to paste the cells from a spreadsheet, and that other columns are ignored. The project's tests take it that a spreadsheet doesn't escape the quotes in cells that are copied.
- Seen: "2 invitations, and 2 jobs", with no problem and nothing under "Worth a look". It imports, and Cy gets no account, job or mail. The same marks under `route` drop Bo, and preview Bo's row as a new zone's route. The text could also be one quoted cell with a line break in it, so the fault is the silence: in a long roster, nobody would miss the row.

### For the owner to decide
Each of these follows from something that NOTES.md allows, and each could hurt a user.
1. **An unquoted comma can still cut a spot short** (open question 3), and not only into an ignored column. `Bench, north side` previews as the spot `Bench`, with no problem. If `route` is the next column, `north side` becomes a new zone's route, which its counters read. If `name` is, a new decoy is invited as "north side". Should a roster warn of those?
2. **A decoy who is invited again after a withdrawal is in the count twice.** Import a decoy, withdraw their invitation, and import the same roster. There are then two decoys with one name and spot. The old one is marked "Can't sign in", but can't be removed once the follow-up opens. It can never answer, so it's uncertain, and moves both estimates. Should opening the follow-up ask about it?
3. **A counter who is made a coordinator can disable any volunteer.** That includes their own count's decoys, who then can't check in or answer. People also shows them who has just been invited by a roster. Should they have those powers while their count is open?
4. **A decoy who is disabled when the follow-up opens isn't emailed the form,** even if they're enabled a moment later. Should enabling them send it?
5. **A volunteer who sent a total, and was then taken off the team, never sees the results.** They're told that the count doesn't exist or that they have no job in it. Does "everyone who took part" include them?

## 2027-01-08, at ee2f035

This looked where the review above didn't. The code is the same, so that review's bugs and questions still stand.

### What was tried
- **The built server:** counts at each stage that the first release (ea88a81) saved; a data file that's cut short, damaged, behind a link or in use; 200 races between two admins who demote each other; mail that's off and then back on, and its links and dates under other settings; rosters with old Mac line ends and addresses that only look alike; and totals and answers in a count of 1,500 zones, while a script followed live changes as 400 pages would.
- **The page, in Chromium:** a tally in two tabs, across a sign-out, a restart and a change of team; a total sent from a stale screen or an abandoned dialog; check-ins and an answer sent offline; second taps; picking from over 50 volunteers; closing with 30 decoys still out; far-off dates and time zones; odd names in the download; and the screens at a full-size roster.
- **In a scene:** an invitation that has expired.
- **Not tried:** restoring a backup, since `stet deploy docker` doesn't run in this copy of Stet.

No lost data, panic, slow step or leak turned up. There's one small bug, which needs an upgrade in the middle of a night.

### Bug
**1. A decoy who checked in before an upgrade from the first release, and is moved after it, is said to have reached the new spot.**
- Input: on ea88a81, place Cy at a spot, start the night, and have Cy check in. Start today's server on that data, and move Cy to `Bridge`.
- Right: Cy is at an earlier spot, and the warnings name that one. NOTES.md says "A decoy whose zone or spot changes after they've checked in is shown as at their earlier spot", and README.md says "Data from an earlier release opens as it is."
- Seen: the server gives Cy as at the spot, with no earlier one, and as still out at `Bridge` since the first check-in. The confirmations for removing and closing take their words from that, so someone would look for Cy in the wrong place.

### For the owner to decide
None of these breaks a rule in NOTES.md, but each could hurt a user.
1. **Someone whose invitation has expired can't sign in, and the count doesn't show it.** Import a new decoy, and wait eight days. Their link is refused, "Forgot your password?" mails nothing, and "Create an account" tells them to ask to be invited again. Importing the roster again mails nobody. They have no "Can't sign in" mark, the overview has no warning, and People says "Invited", as on the first day. They're still mailed the follow-up, which they can't answer, so they're uncertain. A roster that's imported over a week ahead does this to everyone who put off accepting, and each needs inviting again by hand. Should they be marked, or sent a new link?
2. **A second tap on "I'm at my spot" can say "I'm home safe".** That button takes the first one's place, and doesn't ask. Taps 0.3 seconds apart were safe, but 0.6 seconds apart, or a second apart on a slow link, saved "Home safe". The decoy's screen shows it, and they can check in again during the night. If they don't notice, no warning names them. Should it ask first, or stay in its own place?
3. **A decoy who is moved or removed after a team has counted them stays in that team's total.** Harbor's total is 5, including two decoys, so the estimate is 3. If one goes home and is removed during the night, it's 4, with no warning. It's also 4 if they're moved to a zone whose total is 0, never check in there, and answer "counted". Should removing or moving someone who has checked in say so?
4. **Opening the follow-up succeeds while the site can't send email,** and its confirmation says that each decoy is emailed. An import that gives jobs to saved accounts does too. Only the server's log shows the failure, though the mail did go once the setting was back. Should the coordinator be told?
