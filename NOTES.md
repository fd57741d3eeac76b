# Notes

## Open questions
None.

## Rules that always hold
Who may do what:

- Only people who were invited can sign in, and a visitor sees nothing. Everyone who is signed in sees every count, gap and explanation.
- Only an admin decides who can sign in: only they invite, resend or delete an invitation, disable, enable or give a role. Leads can read the People screen.
- No invitation gives a way in once its sender is disabled or no longer an admin, unless it's from before senders were recorded.
- No account is given the name of another, even one that's invited or disabled. Accounts that already share a name go on working.
- Only a stage's team can enter, correct or clear its counts. That goes for leads and admins too.
- Anyone who is signed in can explain any gap, in their own name. Only its author can reword or withdraw an explanation.
- Only a lead or an admin can accept or reject an explanation, and never their own.
- Only an admin can change the pipeline, or who is on a team.
- Only an admin sets a tolerance. Everyone sees every setting, with who made it and when, and none is ever changed or removed.
- Only a lead or an admin closes or reopens a day.

The figures:

- A day's signed gaps add up to its first count minus its last.
- A missing count is never treated as zero. The gaps on each side of it are unknown, and nobody can explain them.
- A gap's accepted explanations all point the same way as it does, and never add up to more than it.
- Changing a count reopens the accepted explanations of every gap whose size it changes, and no others. A gap whose two counts move by the same amount hasn't changed.
- An accepted explanation says what it said when it was accepted.
- Only an explanation that's in review can be accepted or rejected, and a withdrawal is final.
- A decision or a revision is refused if its explanation, or its gap's size, has changed since the person saw them.
- A batch accepts only the explanations that the person ticked, as they saw them. It's accepted whole, or nothing changes.
- A batch never includes an explanation whose rejection form is open on that screen.
- Nobody enters counts for a day that hasn't begun.
- From the first day that has had a count, a past day's stages change only when an admin gives that day the current pipeline.
- Changing the pipeline never loses a count or an explanation.
- A tolerance never changes a gap or what's unexplained, and never excuses a missing count.
- A closed day is reconciled, and its stages, counts, explanations and limits don't change until it's reopened.
- Closing is refused if a day's stages, counts, explanations or limits have changed since the person saw it. Days that are closed together are all closed, or none is.
- The CSV has exactly the days of the overview that it was downloaded from.
- Every change to a day is in its history, with who made it and when, and the history is never rewritten.
- Someone who has added 2,000 lines to the history since midnight UTC can change no day until the next. A line counts once more for each 1,000 bytes of its explanation's text, or of its reason for reopening a day.

## Other things that a user would notice
- Names of people, and of stages, are the same if they differ only in case, in the spaces around them, or in how an accent was typed.
- Inviting an address again sends a new link, under the name that's typed then. That's refused like any invitation if another account has the name, even if the two already shared it.
- An invitation belongs to whoever sent it last, and the People screen says who that was. Disabling or demoting them deletes it in the same change, unless it's been accepted. Enabling or promoting them brings none back.
- An invitation from before senders were recorded belongs to nobody until it's sent again. It goes on working, even if a lead sent it, and so does any account that came of one.
- An admin who is added at startup takes the first free name of "Admin", "Admin 2" and so on.
- A gap is the earlier count minus the later one. A positive one is shown as "lost", and a negative one as "extra".
- Days run on UTC, for every team.
- A count is a whole number of up to 15 digits. A team can enter one of its two counts and leave the other blank.
- Where counts are missing between two known ones, the change across them is shown apart. It counts as unexplained, and nobody can claim it.
- Totals of what's unexplained add losses and extras together, so that neither cancels the other. With counts missing they say "at least", or "unknown" in place of a zero. Tables sort unknown figures last.
- An explanation can't point against its gap. It can claim at most what accepted ones have left. Those in review may compete for the same events, and one that no longer fits can't be accepted.
- A reopened explanation needs a lead again, even if the count is changed back. A lead can also reopen one by hand.
- Save doesn't wait for the preview of what new counts would reopen.
- A rejection needs a reason. The author can then revise the explanation and send it again, or withdraw it.
- An explanation, a revision or a rejection that's half written stays on that device, under its screen, until it's sent or discarded, or the person signs out. A session that runs out counts as signing out, so that text may go with it.
- When a stage is added, moved, retired or restored, every day from the first that has had a count up to yesterday keeps the stages that it had just before, with counts or without. So does today if it has a count. Any other day takes the new stages.
- If today's counts were entered and then all cleared, it takes the new stages too, as a change in its history, unless an explanation would lose its gap.
- An admin can give the current pipeline to any day that has kept older stages, even one without counts, unless that would hide a count or take away a gap with an explanation that hasn't been withdrawn.
- A withdrawn explanation whose gap has gone stays in the history and on the Explanations screen, under that gap's name, and links to its day. It counts in no figure.
- Stages are retired and never deleted, and no two share a name. Renaming one renames it on every day.
- Someone who is disabled stays on their teams, and the Pipeline screen marks them. The team picker shows admins each person's address.
- Someone may be on several teams. Whoever is on a team now can edit its counts for any day, even if its stage is retired.
- The overview starts no earlier than the first day that has a count now, and zero is a count. If no day has one, it shows no days. A later day without counts is missing them all.
- The overview ends yesterday, or today once someone has entered a count for it, even one that's been cleared. It leaves out a day that has no stages.
- A day whose counts were all cleared keeps its screen, its history and its explanations.
- The CSV's days are those on the screen when the button is pressed. Their steps and figures are as the server has them then.
- The overview's "Explained" is a share of the known gaps and the changes across missing counts together.

Accepting several at once:

- On the "In review" tab, a card has a tick box if this person may accept it and it fits its gap, unless its rejection form is open. Someone with no such card sees no boxes, and none of the buttons above the queue.
- Opening a rejection form takes its card's tick away, and the box comes back unticked when the form goes. Accepting other cards leaves the form and its text alone. Reject can't be pressed on a card while a batch that has it is on its way.
- A batch has from 1 to 200 explanations, of any days, and none twice. With 200 ticked no other can be, and "Select all" ticks just the first 200 that have a box.
- A tick goes for good once the screen shows that its explanation has left the queue, been revised or stopped fitting, or that its gap has changed size. A newcomer isn't ticked. Ticks outlast a look at the screen's other tabs, but not a reload or another screen.
- A batch is taken in the queue's order. A refusal gives the day and step of the first explanation that stands in the way, and why. It unticks nothing itself, so if ticked explanations compete for the same events, the person chooses which to leave out.
- Each acceptance is its usual line in its day's history, and a batch that's begun within the allowance may go over it. It closes no day.

Tolerances:

- A tolerance is from 0 to 10 percent, with up to three decimals. It's given to a step of the current pipeline, or to one that already has a setting, with a start day that may be past or future.
- The Pipeline screen lists the steps that have left and have a setting after the current ones, in the order that they were first set, marked "no longer in the pipeline".
- A day uses the step's most recently made setting whose start isn't after it, or else 0. So a new setting with an early start overrides older ones with later starts.
- A handover's settings belong to its two stages, in that order, and outlast changes to the pipeline. Settings aren't in any day's history.
- A known gap's limit is that percentage of its earlier count, rounded down. It's "clear" if nothing is unexplained, "within" if what's unexplained, lost or extra, is no more than the limit, and otherwise "over". What's in review is still unexplained.
- An unknown gap has no limit or verdict, nor does a change across missing counts. A day is reconciled if every count is in and no gap is over.
- What's unexplained is also shown as a percentage of the earlier count, rounded up to three decimals, unless that count is 0 or the gap is clear.
- The "Unexplained" total isn't red on a reconciled day, or on an overview whose days are all reconciled.
- A gap that's within can still be explained. It's grey in the overview's grid, and in the charts and its day's meter apart from what's in review.
- The CSV's last three columns are Limit, Verdict and Closed.

Closing a day:

- A day is ready to close when it has ended, has stages, is reconciled and has no explanation in review, counting reopened ones. Otherwise its screen tells everyone all that stands in the way.
- The overview offers to close all of its period's ready days together, and closes just those that the person saw.
- A count that was changed and changed back has changed since the person saw it. A new tolerance that leaves every limit as it was isn't a change, and nor is a stage's new name.
- A closed day keeps the tolerances that it was closed with, and its screens offer no change. Renaming a stage still reaches it. A counts form that was already open stays, and saving other counts from it is refused.
- A closed day's rejected explanations leave "Sent back to you" and the header's number until it's reopened.
- Reopening needs a reason of up to 2,000 characters, and is refused if the day has been closed anew since the person saw it. The day then follows the settings again, and no explanation's status changes.
- Each closing and reopening is a line in that day's history. Days that are closed together count as a line each, and are all closed even if that goes over the allowance.
