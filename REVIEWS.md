# Reviews

## 2027-01-09, at 504982f
Two small bugs. I found no wrong gap, no saved data lost, and no way past a role or a team.

### What I tried
- **On the built server:** a stranger, an engineer and a lead sending batches, with repeats and with explanations that don't exist. Two batches racing a corrected count, two admins demoting each other, restarts with other values of ADMIN_EMAIL, a log that was cut short, and floods.
- **In Chromium:** a year's backlog of 1,825 cards, which loads in under 3 s and accepts 200 in under 1 s. Double clicks, typed dates, going back to ticks after a revision, a demotion while ticking, a phone's width, and numbers typed in four languages.
- **In scenes:** batches that are late, offline, or pressed after a restart, and ticked explanations that compete, are withdrawn or lose a count. Odd counts, tolerances and addresses, forms left open over midnight or someone else's change, drafts, and changes to the pipeline.

### Bugs
**1. A half-written explanation is erased when the session runs out, though its author never signed out.**

- Input: Bo signs in. 29 days and 23 hours later he opens a gap, types some Evidence, closes the drawer and closes the tab. Two hours later he opens that gap on the same device, is asked for his password, and signs in.
- Right answer: his text is back in the form. NOTES.md says that it stays "until it's sent or discarded, or the person signs out", and he did none of those.
- What it did: the form is empty, and the text is gone. In a run with an older draft, all that it said was "Your last change may not have been saved before you left. Please check." A session ends 30 days after signing in, even if it's in use, so this can reach anyone once a month. If the owner prefers this for confidentiality, it's NOTES.md that's wrong.

**2. The CSV has days that the overview doesn't, if the period ends in days with no stages.**

- Input: February 22 to 28 each have Arrival 10,000 received and 9,000 sent, Auction 9,200 and 7,000, and Billing 7,000 and 6,500. On March 1 an admin retires all three stages. On March 4, open the overview at 7 days, and press "Download as CSV".
- Right answer: the days on the screen, which are February 25 to 28, with 15,600 unexplained. README.md said that the CSV starts from the same days as the overview.
- What it did: the file has February 22 to 28, whose unexplained events add up to 27,300, and nothing says that it differs. It takes a pipeline that was left empty overnight, so it's rare.

### For the owner to decide
I saw each of these. They're allowed or named by README.md or NOTES.md, or could fairly be wanted, but they could hurt someone.

1. **An admin who has been disabled can come back through an invitation that they sent.** One invited another address as an admin, and was then disabled. The link still worked, and gave an admin's account. It shows on the People screen as invited, but nothing says who sent it. Should disabling someone end their open invitations?
2. **An admin with a second account can accept their own explanation,** as README.md's Limits says.
3. **"Select all" ticks a card that the lead is in the middle of rejecting.** Lena pressed Reject, typed a reason, and then pressed "Select all" and "Accept 2 selected". That explanation was accepted. NOTES.md allows it, but the ticket gives a box to a card "whose Accept button this person can press", and that card then has no such button.
4. **New counts can reopen an accepted explanation with no warning.** With a slow network, typing a count and pressing Enter saved it before the preview came. Changing the count back doesn't restore the acceptance.
5. **A stage that's retired early can't catch up on days from before the log began.** The first count was for February 28, and Auction was retired on March 1. Its team was then refused for February 27, when it was still running: "Auction isn't in the pipeline on that day."
6. **Names that look the same can belong to two accounts.** "Ann Lee" was accepted beside the same name with two spaces, and "lena" beside the same with a zero-width space or a Cyrillic "е". The history knows people only by name. Only an admin can do this.
7. **One account can use 1.8 GB of disk in 31 s,** by putting its day's allowance into one gap. Spread over 90 days, each allowance added 3 MB to the review queue's reply, or 13 MB with control characters as its text. The server still answered after 16 allowances of plain text. Nobody can remove those explanations, and a lead has to reject them one at a time.
8. **A batch over flooded days is refused in the store's words.** One of 42 ordinary explanations, on 42 flooded days, got "a change can write at most 67108864 bytes (max_change_bytes)…", which doesn't tell a lead to send fewer. It was refused whole, and its two halves then worked.

## 2027-01-09, at f1b673c
A second look at the same code, so all of the above still stands. Four small bugs, each in what a screen tells people. I found no wrong figure, no lost data, and no way past a role or a team.

### What I tried
- **Accounts:** inviting an address that's already in use, in another case, or malformed. Links that were replaced, had expired, or belonged to someone who was disabled. Old sessions and reset links after a new password, and Back after signing out.
- **Running it:** upgrading data from 98cee90, starting that release again, and two servers on one folder. Three years of five stages, entered by six callers at once, took 17 MB and came back the same after a kill, in 0.2 s. Stage names with formulas, quotes and line breaks in the CSV.
- **In Chromium:** ten tabs, on plain HTTP too, time zones on each side of the date line, and tolerances typed with commas. The tables' search, filters and pages, and the team picker. Drafts in two tabs and on two devices, typing during a slow save, and a batch that's answered after its screen has gone, or while a closing is being confirmed. Closing 90 days at once.
- **Large figures:** totals of 18 digits are exact in Chromium. On a phone, one of 17 digits runs into the figure beside it, and counts of 15 digits make a day scroll a little sideways.
- **In scenes:** closing a day whose screen was open over midnight, and reopening it with a lost reply.
- **Not tried:** backups and the Dockerfile, since `stet deploy` needs a tool that isn't installed here. `stet release` passes, but `--verify` needs another such tool.

### Bugs
**1. The Counts screen tells a new stage's team that they aren't on a team.**

- Input: the log is over a week old, and today has a count. An admin adds Payout, with Pat on its team. Pat opens Counts.
- Right answer: that Payout has none of these days yet. They've all kept the older stages, as NOTES.md says, and Pat is on the team.
- What it did: it showed only "Only a stage's team can enter its counts. Ask an admin to put you on yours." That sends Pat to an admin for something that's already done.

**2. The table of explanations doesn't find a row by what it shows under Events or Day.**

- Input: Bo explains 400 of a surplus on Friday, January 8. On the Explanations screen's "All" tab, its row reads "Fri, Jan 8" and "400 extra". Search for "400 extra".
- Right answer: that row, since those are its words, and "400" alone finds it.
- What it did: it found nothing, as if there were no such explanation. So did "extra", "100,000 lost" and "Fri, Jan 8", though each was on the screen.

**3. The sign-in page sends newcomers to a lead, who can't invite them.**

- Input: open any screen as a visitor.
- Right answer: to ask an admin. NOTES.md says that only they invite.
- What it did: it said "New here? Ask a lead or an admin to invite you." A lead who tries is refused.

**4. A day with no stages says "Every count is in."**

- Input: on a new server, sign in as the admin and press "Days".
- Right answer: nothing that calls the day complete, since nobody has counted anything.
- What it did: it said "Every count is in." under the date, and "There are no stages yet." below that.

### For the owner to decide
I saw each of these, and none is in the list above.

1. **A half-written explanation of a loss can be sent as one of a surplus, with no warning that the gap turned round.** At a handover of 450 lost, Bo typed 450, "Timed out" and his evidence, and closed the drawer. A correction made the gap 500 extra. His draft came back under "Extra events", with "You typed this earlier", and one press filed it as 450 extra. With the drawer left open that press is stopped once, unless the count was cleared before it was corrected. The drawer does show the new gap, and a lead still has to accept it.
2. **A wrong tolerance can't be corrected while its step is out of the pipeline.** An admin gave Arrival → Filtering 5% in place of 0.05%, and later retired Filtering. The correction got "That step is no longer in the pipeline." A past day with 40,000 of 1,000,000 unexplained there stayed reconciled, and ready to close. Should an admin be able to set any step that an open day still has?
3. **Someone who has left can pin a day's stages.** Cy's explanation of Arrival → Billing was rejected, and he was then disabled. That day couldn't take Filtering, which belonged between them: "That would take away a gap that has an explanation." Only Cy can withdraw it, so he'd have to be let back in.
4. **One count on the wrong date moves the start of the log for good.** With only January 8 counted, the overview had 1 of 1 days reconciled. Bo entered counts for January 8 of the year before, and cleared them. It then had 1 of 14, 78 missing counts, and "unknown" for what's unexplained. Should a day whose counts were all cleared still begin the log?
