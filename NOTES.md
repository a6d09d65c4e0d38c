# Notes

## Open questions
None.

## Rules that always hold
**Who may do what**

| | Team leader | Supervisor | Manager | Admin |
|-|-|-|-|-|
| Audits | daily | weekly | monthly | no |
| Reads audits, actions and the ranking, apart from what's sealed | yes | yes | yes | yes |
| Reports an open action as fixed | yes | yes | yes | no |
| Changes an open action's owner and due date | no | yes | yes | no |
| Changes the stations and the checklist | no | no | yes | yes |
| Invites people, gives roles, and sees email addresses | no | no | no | yes |

Nobody gets in without an invitation, and a visitor sees nothing. Admins give each person one account.

**Audits**

1. An audit is saved in its auditor's own name, at their own level, with the time at which it was submitted. Every level gets the same questions, and an audit has a pass or a fail for each of them.
2. A submitted audit is never changed or removed, by anyone. Nor is the wording that it answered.
3. The form never submits an answer that was given over two hours before.
4. A change to the checklist costs an auditor only their answers to the questions that changed.

**Pairing**

5. A supervisor's or manager's audit is compared only with the most recent earlier team leader's audit of that station on the same day. If there's none, it stays unpaired for good. Nobody is compared with themselves.
6. The ranking counts only true pairs, and each of their comparisons once.

**The seal**

7. Today's answers at a station are *sealed* from you until you've submitted your own audit of it. They open to everyone at midnight, when nothing more can be paired with them. Until then you may see who audited and when, but the app gives nothing else away:
   - You get no verdict, note or number of fails, and the ranking leaves them out.
   - You see and use the station's actions and reminders as if those audits hadn't been made, even if you own the action. That goes for every list, count, address and refusal. So the form recalls the last fail before today, and a fix stays even if a sealed audit has closed or reopened its action.
   - On a shared device, you're never taken to a screen that gives one of those answers away.
8. Once a station's answers have opened to you, you can't submit a senior audit of it that day, even if your role changes or the server's clock is set back.
9. A connected device that nobody has used for 20 minutes shows no answers until someone signs in.

**Actions**

10. Every fail belongs to exactly one action, apart from those submitted before there were actions. It joins or reopens the unclosed one for its question and station, or else opens one.
11. An action closes only when, after its latest fix, someone who didn't report that fix passes the check. If a senior ever failed it, that has to be a senior.
12. A closed action never changes, and an entry in a history is never edited or removed.

**What's quoted**

13. A reminder quotes only what was really saved for that question at that station. It never fills in or changes a verdict or a note, and doesn't start the two hours.
14. Wherever a note or a standard is shown, it's whole, with its lines as they were typed.

## Other rules that a user would notice
**Days**
- A day ends at midnight in Berlin, and an audit belongs to the day on which it's submitted. So on a night shift, a senior audit at 00:30 isn't paired with a team leader's from 23:00.
- A day's answers open once the server has saved that the day is over. That's a moment after midnight, or later if the server is down or can't save.
- If the clock is set back into a day whose answers have opened, senior audits are refused at every station until midnight comes again. Team leaders can still audit. If the clock is only a minute or less short of the server's last save, an audit may count for the new day instead.

**What's due**
- Monday to Friday are the working days. A station is due for its team leader every day, but only a missed working day makes it overdue.
- A station is done for a level once anyone at that level has audited it this day, this week (from Monday) or this calendar month. One level's audit doesn't count for another.
- A station is overdue if it hasn't had that level's audit since the start of the working day, week or month before, and had been added or put back by then.
- Anyone may cover a station. Assigning one only decides whose list it's on, and with nobody assigned at a level, it's on the list of everyone at that level. Someone who is disabled, or hasn't accepted their invitation, doesn't count for that.
- Today lists the overdue stations before those that are only due. In each group, those that are ready to pair come first.
- The calendar marks a missed day only for a station that's in use, and only since it was added or put back. In print it has every day and every station, in portrait or landscape, with the days at the top of each sheet.

**The audit form**
- A team leader may audit a station again on the same day, as after a repair. All of those audits stay.
- A note is never required, so that failing a check is no more work than passing it.
- An audit has to reach the server within two hours of its first answer, and may run past midnight. A note counts as an answer, even before any verdict. The time for which a blank form stood open doesn't count, and deleting that note makes it blank again. Reloading, signing in again or changing an answer doesn't extend it.
- An unfinished audit is kept on the device, and put back within those two hours. After that the form says that the answers are too old, and "Start again" gives a blank one, with two new hours.
- If the checklist changes while someone is auditing, they have to answer what's new before they can submit. Each verdict and note stays if its question is still asked in the same wording, whether the form was open, left, reloaded or closed, and the others are dropped.
- If no answer stays, the form is blank, and its two hours haven't begun. Otherwise they still run from the first answer, and a retired question that's put back has its verdict again. It has its note too, unless "Submit audit" was pressed while it was retired.

**Reminders**
- Under each question, the form shows its last fail at that station, with the day, the auditor and the note. That's the latest one submitted, at any level, even if it has been passed since or is from before there were actions. It counts from its own day through the 30th day after.
- That reminder says "in an earlier wording" if the question or its standard has been edited since, even back to the same words. Retiring it and putting it back isn't an edit.
- While a question's action at that station is waiting, the form also shows its latest fix, with the day, who reported it and the note, however old it is.
- Reminders aren't links, and follow changes without a reload.

**Sessions and shared devices**
- A session ends after 15 minutes without use, give or take two, for every role and device. Use is opening a screen, any press on the page, or entering a note, while the server can be reached. The page's own updates don't count.
- The open screen then hides itself, and asks for a sign-in. If the same person signs in there, their form still has its answers.
- Signing out erases an unfinished audit, and the page asks first. It's also erased when someone else signs in on that device.
- Where Back, Forward, a reload or signing in would bring you to a screen of any kind that someone else opened in that tab, you get your Today screen, which takes its place in the history. Your own screens come back, and a link always opens. But entering the address that the tab is already at counts as a reload.

**Comparisons and the ranking**
- Within a pair, a question only counts if both auditors answered the same wording of it. If there's no such question, the two are still a pair, but neither agree nor disagree.
- Questions are ranked by the share of their comparisons in which the two verdicts differ. Ties go to the one with more disagreements, and then to the one that seniors failed more often. One with under five comparisons is marked "Few comparisons".
- "Your latest comparisons" on Today has your last five pairs, from today and the 14 days before.
- The app ranks questions, and never people.

**Stations and the checklist**
- Stations and questions are retired and never deleted. Their audits still count. Old audits show a station by its present name.
- Two stations on one line can't have the same name.
- If someone else saves a standard while you're changing it, the form shows all of theirs.

**Actions**
- An action is about one question at one station, through any rewording, and its address names neither. It goes by the question's latest wording, and its history has the wording and the standard that each audit answered.
- An action starts with no owner. It's due on the fifth working day after the day of the fail that opened or reopened it, and is overdue if it's still open after that date. Reopening keeps the owner, and marks it as reopened for good.
- An owner has to be able to audit, so can't be someone who hasn't accepted their invitation. One who is disabled or has become an admin counts as none, for as long as that lasts. A closed action still shows its last owner.
- A new due date has to be today or later. An overdue action can be given a new owner and keep its date.
- A fix needs a note of up to 500 characters. A waiting action takes no second fix, and no change.
- Audits count for an action in the order submitted, each at its saved level. A pass that doesn't close it isn't in its history.
- While its station or question is retired, an unclosed action is set aside. It's listed only under "Set aside", isn't overdue, and takes no fix or change. It comes back as it was.
- An open action is on its owner's Today screen, or else on that of the team leaders whose list the station is on. An overdue one is also on that of the supervisors whose list it's on.
- On a phone or a narrow tablet, the Today screen gives the number of actions and lists them on a press, so that the first due station is in sight.
- Actions are listed by earliest due date, and closed ones by latest closing. Long lists have pages, on the Today screen too.
- Tied actions go by their lines' names, then by a line's stations as they were added, and then as on the checklist, with retired questions last. Those, and the actions that one audit closed, go in the order that their questions were added.
