# Notes

## Open questions
None.

## Rules that always hold
**Who may do what**

| | Team leader | Supervisor | Manager | Admin |
|-|-|-|-|-|
| Audits | daily | weekly | monthly | no |
| Reads audits, actions and the ranking, apart from what's sealed | yes | yes | yes | yes |
| Reports an open action as fixed | yes | yes | yes | no |
| Changes an open action's owner and due date | no | yes | yes | no |
| Changes the stations and the checklist | no | no | yes | yes |
| Invites people, gives roles, and sees email addresses | no | no | no | yes |

Nobody gets in without an invitation, and a visitor sees nothing. Admins give each person one account. The app can't check that, and someone with two could read the answers with one and audit with the other.

**Audits**
1. An audit is saved in its auditor's own name, at their own level, with the time at which it was submitted.
2. Every level gets the same questions, and an audit has a pass or a fail for each of them.
3. A submitted audit is never changed or removed, by anyone. Nor is the wording that it answered.

**Pairing**

4. A supervisor's or manager's audit is compared only with the most recent earlier team leader's audit of that station on the same day. If there's none, it stays unpaired for good.
5. Nobody is compared with themselves.

**Auditing blind**

6. Today's answers at a station are *sealed* from you until you've submitted your own audit of it. That includes the notes, the number of fails, and their effect on the ranking. They open to everyone at midnight, when nothing more can be paired with them.
7. Once a station's answers have opened to you, you can't submit a senior audit of it that day, even if your role changes or the server's clock is set back.
8. A connected device that nobody has used for 20 minutes shows no answers until someone signs in.

**Fresh answers, and the ranking**

9. The form never submits an answer that was given over two hours before.
10. The ranking counts only true pairs, and each of their comparisons once.

**Actions**

11. Every fail belongs to exactly one action, apart from those submitted before there were actions. It joins or reopens the unclosed one for its question and station, or else opens one.
12. An action closes only when, after its latest fix, someone who didn't report that fix passes the check. If a senior ever failed it, that has to be a senior.
13. A closed action never changes, and an entry in a history is never edited or removed.
14. No list, count, address or refusal about actions gives away a sealed answer. You see and use a station's actions as if the audits that are sealed from you hadn't been made, even if you're the owner.

**Reminders on the audit form**

15. A reminder quotes only what was really saved for that question at that station.
16. A reminder never fills in or changes a verdict or a note, and doesn't start the two hours.
17. Your reminders are as if the audits that are sealed from you hadn't been made. So until today's answers open to you, you see the last fail before today, and a fix stays even if a sealed audit has closed or reopened its action.

**Shared tablets**

18. The app never takes the next person to a screen that gives away an answer which is sealed from them.

**Unfinished audits**

19. A change to the checklist costs an auditor only their answers to the questions that changed.

**Notes and standards**

20. Wherever a note or a standard is shown, it's whole, with its lines as they were typed.

## Other rules that a user would notice
- A day ends at midnight in Berlin. So on a night shift, a senior audit at 00:30 isn't paired with a team leader's from 23:00.
- Monday to Friday are the working days. A station is due for its team leader every day, but only a missed working day makes it overdue. Public holidays aren't known.
- Anyone may cover a station. Assigning one only decides whose list it's on.
- A station is done for a level once anyone at that level has audited it this day, this week (from Monday) or this calendar month. One level's audit doesn't count for another.
- A station is overdue if it hasn't had that level's audit since the start of the working day, week or month before, and had been added by then.
- A station that has nobody assigned at a level is on the list of everyone at that level. Someone who is disabled, or hasn't accepted their invitation, doesn't count for that.
- A team leader may audit a station again on the same day, as after a repair, up to 25 times. All of those audits stay.
- Anyone may see who audited a station and when, even while the answers are sealed.
- A day's answers open once the server has saved that the day is over. That's a moment after midnight, or later if the server is down or can't save.
- An audit belongs to the day on which it's submitted, whenever its form was opened.
- If the clock is set back into a day whose answers have opened, senior audits are refused at every station until midnight comes again. Team leaders can still audit. If the clock is only a minute or less short of the server's last save, an audit may count for the new day instead.
- An audit that a fast clock has dated after today stays in the log under that date. Until then it doesn't make its station done, and isn't ranked.
- Nothing more is done about a fast clock or a restored backup:
  - An audit that was dated ahead counts for that date when it comes, and a senior audit of that day can be paired with it. If the fast clock passed that day's midnight, seniors can't audit on it at all.
  - Such an audit counts for actions at once, but is sealed until its date is over. Until then, only that day's auditors see what it did to one. Others may find that a pass doesn't close a waiting action, or that a fail opens a second one, and could guess its answer from that.
  - A station that was added under a fast clock isn't overdue before that date, unless it's retired and put back.
  - A restore loses the audits since the backup. A senior whose audit is lost may submit another that day, though they've seen the answers.
- At every level, the form shows under each question its last fail at that station, with the day, the auditor and the whole note. That's the latest one submitted, at any level, even if it has been passed since or is from before there were actions. It counts from its own day through the 30th day after, so one that a fast clock dated ahead takes its turn on that date.
- That reminder says "in an earlier wording" if the question or its standard has been edited since, even back to the same words. Retiring it and putting it back isn't an edit.
- While a question's action at that station is waiting, the form also shows its latest fix, with the day, who reported it and the whole note, however old it is.
- Reminders aren't links, and follow changes without a reload.
- A note is never required, so that failing a check is no more work than passing it.
- If the checklist changes while someone is auditing, they have to answer what's new before they can submit. Each verdict and note stays if its question is still asked in the same wording, whether the form was open, left, reloaded or closed, and the others are dropped. If none stays, the form is blank, and its two hours haven't begun. Otherwise they still run from the first answer, and a retired question that's put back has its answer again.
- At every level, an audit has to reach the server within two hours of its first answer, and may run past midnight. A note counts as an answer, even before any verdict. The time for which a blank form stood open doesn't count, and deleting that note makes it blank again. Reloading, signing in again or changing an answer doesn't extend it.
- An unfinished audit is kept on the device, and put back within those two hours. After that the form says that the answers are too old, and "Start again" gives a blank one, with two new hours.
- A session ends after 15 minutes without use, give or take two, for every role and device. Use is opening a screen, any press on the page, or entering a note, while the server can be reached. The page's own updates don't count.
- The open screen then hides itself, and asks for a sign-in. If the same person signs in there, their form still has its answers. If the page is reloaded or closed first, they may be erased.
- Where Back, Forward, a reload or signing in would bring you to a screen of any kind that someone else opened in that tab, you get your Today screen, which takes its place in the history. Your own screens come back, and a link always opens. But entering the address that the tab is already at counts as a reload.
- Signing out erases an unfinished audit, and the page asks first. It's also erased when someone else signs in on that device.
- Within a pair, a question only counts if both auditors answered the same wording of it. If there's no such question, the two are still a pair, but neither agree nor disagree.
- Questions are ranked by the share of their comparisons in which the two verdicts differ. Ties go to the one with more disagreements, and then to the one that seniors failed more often.
- If someone else saves a standard while you're changing it, the form shows all of theirs. The message that asks which to keep only quotes its start.
- Stations and questions are retired and never deleted. Their audits still count. Old audits show a station by its present name.
- Two stations on one line can't have the same name.
- The calendar marks a missed day only for a station that's in use, and only since it was added or put back.
- A printed calendar has every day and every station, in portrait or landscape, with the days at the top of each sheet.
- A search of the log is refused if it's over 1,000 bytes.
- An action is about one question at one station, through any rewording. It goes by the question's latest wording, and its history has the wording that each audit answered, with its whole standard.
- An action starts with no owner. It's due on the fifth working day after the day of the fail that opened or reopened it, and is overdue if it's still open after that date. Reopening keeps the owner, and marks it as reopened for good.
- An open action is on its owner's Today screen, or else on that of the team leaders whose list the station is on. An overdue one is also on that of the supervisors whose list it's on.
- An owner has to be able to audit, so can't be someone who hasn't accepted their invitation. One who is disabled or has become an admin counts as none, for as long as that lasts. A closed action still shows its last owner.
- A new due date has to be today or later. An overdue action can be given a new owner and keep its date.
- An action's address names neither its station nor its question.
- A fix needs a note of up to 500 characters. A waiting action takes no second fix, and no change.
- Audits count for an action in the order submitted, each at its saved level. So a pass that's submitted after a fix may confirm it, even if it was entered before. A pass that doesn't close it isn't in its history.
- While its station or question is retired, an unclosed action is set aside. It's listed only under "Set aside", isn't overdue, and takes no fix or change. It comes back as it was.
- Actions are listed by earliest due date, and closed ones by latest closing. Long lists have pages, on the Today screen too.
- Tied actions go by their lines' names, then by a line's stations as they were added, and then as on the checklist. Those that one audit closed go in the order that their questions were added.
- On a phone or a narrow tablet, the Today screen gives the number of actions and lists them on a press, so that the first due station is in sight.
- The app ranks questions, and never people, whether by audits or by actions.
