# Notes

## Open questions
None.

## Rules that always hold
Who may do what:

- Only people who were invited can sign in, and a visitor sees nothing. Everyone who is signed in sees every count, gap, explanation and setting.
- Only an admin invites someone, resends or deletes an invitation, disables or enables an account, or gives a role. Leads can read the People screen.
- An open invitation belongs to whoever sent it last. Disabling or demoting them deletes it in the same change, and nothing brings it back. One from before senders were recorded belongs to nobody until it's sent again.
- No account is given the name of another, even one that's invited or disabled. Accounts that already share a name go on working.
- Only an admin changes the pipeline or its teams, or sets a tolerance. A setting shows who made it and when, and is never changed or removed.
- Only a stage's team enters, corrects or clears its counts, and that goes for leads and admins too. Nobody enters counts for a day that hasn't begun.
- Anyone who is signed in can explain any gap, in their own name. Only its author can reword or withdraw an explanation.
- Only a lead or an admin accepts or rejects an explanation, and never their own. Only they close or reopen a day.

The figures:

- A day's signed gaps add up to its first count minus its last.
- A missing count is never treated as zero. The gaps on each side of it are unknown, and nobody can explain them.
- A gap's accepted explanations all point the same way as it does, and never add up to more than it.
- Changing a count reopens the accepted explanations of every gap whose size it changes, and no others. A gap whose two counts move by the same amount hasn't changed.
- A tolerance never changes a gap or what's unexplained, and never excuses a missing count.
- The CSV has exactly the days that were on the overview when its button was pressed, with the steps and figures that the server has for them then.

Changes:

- Only an explanation that's in review can be accepted or rejected. An accepted one says what it said when it was accepted, and a withdrawal is final.
- A decision or a revision is refused if its explanation, or its gap's size, has changed since the person saw them.
- A batch accepts only the explanations that the person ticked, as they saw them. It's accepted whole, or nothing changes.
- A batch never includes an explanation whose rejection form is open on that screen. Opening the form takes the card's tick box away, and it comes back unticked. Reject can't be pressed while a batch that has the card is on its way, and accepting other cards leaves the form and its text alone.
- From the first day ever counted, a past day's stages change only when an admin gives that day the current pipeline. Changing the pipeline never loses a count or an explanation.
- Closing is refused if a day's stages, counts, explanations or limits have changed since the person saw it. Days that are closed together are all closed, or none is.
- A closed day is reconciled, and its stages, counts, explanations and limits don't change until it's reopened.
- Every change to a day is in its history, with who made it and when, and the history is never rewritten.
- Someone who has added 2,000 lines to the history since midnight UTC can change no day until the next. Each explanation in a batch, and each day in a closing, is a line, and a change that's begun within the allowance may go over it. A line counts once more for each 1,000 bytes of its explanation's text, or of its reason for reopening a day.

## Other things that a user would notice
People and teams:

- Names of people, and of stages, are the same if they differ only in case, in the spaces around them, or in how an accent was typed.
- Inviting an address again sends a new link, under the name that's typed then. That's refused if another account has the name, even if the two already shared it. The People screen says who sent each open invitation.
- An admin who is added at startup takes the first free name of "Admin", "Admin 2" and so on.
- Someone may be on several teams. Whoever is on a team now can edit its counts for any day, even if its stage is retired.
- Someone who is disabled stays on their teams, and the Pipeline screen marks them. The team picker shows admins each person's address.

Counts and totals:

- A count is a whole number of up to 15 digits, and zero is one. A team can enter one of its two counts and leave the other blank.
- The change across missing counts is unexplained, has no limit or verdict, and can't be claimed.
- With counts missing, a total says "at least", or "unknown" in place of a zero. Tables sort unknown figures last.
- The "Unexplained" total isn't red on a reconciled day, or on an overview whose days are all reconciled.
- The overview's "Explained" is a share of the known gaps and the changes across missing counts together.
- A day in the overview that has no counts is missing them all. Today stays in the overview even if its counts are cleared.
- The CSV's last three columns are Limit, Verdict and Closed.

Explanations:

- Explanations in review may compete for the same events, and what they claim is still unexplained.
- A reopened explanation needs a lead again, even if the count is changed back. A lead can also reopen one by hand.
- A rejection needs a reason. The author can then revise the explanation and send it again, or withdraw it.
- An explanation, a revision or a rejection that's half written stays on that device, under its screen, until it's sent or discarded, or the person signs out. A session that runs out counts as signing out, so that text may go with it.
- A withdrawn explanation whose gap has gone stays in the history and on the Explanations screen, under that gap's name, and links to its day. It counts in no figure.

Batches:

- On the "In review" tab, a card has a tick box if this person can press its Accept button. Someone with no such card sees none of the buttons above the queue.
- A batch may span any days, and has no explanation twice. With 200 ticked no other can be, and "Select all" ticks just the first 200 that have a box.
- A tick goes for good once the screen shows that its explanation has left the queue, been revised or stopped fitting, or that its gap has changed size. A newcomer isn't ticked. Ticks outlast a look at the screen's other tabs, but not a reload or another screen.
- A batch is taken in the queue's order. A refusal gives the day and step of the first explanation that stands in the way, and why. It unticks nothing itself, so if ticked explanations compete for the same events, the person chooses which to leave out.

Stages:

- No two stages share a name, even if one is retired. Renaming one renames it on every day, including closed ones.
- When a stage is added, moved, retired or restored, every day from the first ever counted up to yesterday keeps the stages that it had just before, with counts or without. So does today if it has a count. Any other day takes the new stages.
- If today's counts were entered and then all cleared, it takes the new stages too, as a change in its history, unless an explanation would lose its gap.
- An admin can give the current pipeline to any open day that has kept older stages, even one without counts, unless that would hide a count or take away a gap with an explanation that hasn't been withdrawn.

Tolerances:

- A tolerance is from 0 to 10 percent, with up to three decimals, and its start may be past or future. The newest setting that has started wins, so one with an early start overrides older ones with later starts.
- A handover's settings belong to its two stages, in that order, and outlast changes to the pipeline.
- The Pipeline screen lists the steps that have left and have a setting after the current ones, in the order that they were first set, marked "no longer in the pipeline".
- What's unexplained is also shown as a percentage of the earlier count, rounded up to three decimals, unless that count is 0 or the gap is clear.
- A gap that's within can still be explained. It's grey in the overview's grid, and in the charts and its day's meter apart from what's in review.

Closing a day:

- If a day isn't ready to close, its screen tells everyone all that stands in the way.
- A count that was changed and changed back has changed since the person saw it. A new tolerance that leaves every limit as it was isn't a change, and nor is a stage's new name.
- A closed day's screens offer no change. A counts form that was already open stays, and saving other counts from it is refused.
- A closed day's rejected explanations leave "Sent back to you" and the header's number until it's reopened.
- Reopening needs a reason of up to 2,000 characters. The day then follows the settings again.
