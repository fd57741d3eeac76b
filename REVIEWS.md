# Reviews

## 2027-01-09, at 504982f
Two small bugs. I found no wrong gap, no saved data lost, and no way past a role or a team.

### What I tried
- **On the built server:** a stranger, an engineer and a lead sending batches, with repeats and with explanations that don't exist. Two batches racing a corrected count, two admins demoting each other, restarts with other values of ADMIN_EMAIL, a log that was cut short, and floods.
- **In Chromium:** a year's backlog of 1,825 cards, which loads in under 3 s and accepts 200 in under 1 s. Double clicks, typed dates, going back to ticks after a revision, a demotion while ticking, a phone's width, and numbers typed in four languages.
- **In scenes:** batches that are late, offline, or pressed after a restart, and ticked explanations that compete, are withdrawn or lose a count. Odd counts, tolerances and addresses, forms left open over midnight or someone else's change, drafts, and changes to the pipeline.

### Bugs
**1. A half-written explanation is erased when the session runs out, though its author never signed out.**

- Input: Bo signs in. 29 days and 23 hours later he opens a gap, types some Evidence, closes the drawer and closes the tab. Two hours later he opens that gap on the same device, is asked for his password, and signs in.
- Right answer: his text is back in the form. NOTES.md says that it stays "until it's sent or discarded, or the person signs out", and he did none of those.
- What it did: the form is empty, and the text is gone. In a run with an older draft, all that it said was "Your last change may not have been saved before you left. Please check." A session ends 30 days after signing in, even if it's in use, so this can reach anyone once a month. If the owner prefers this for confidentiality, it's NOTES.md that's wrong.

**2. The CSV has days that the overview doesn't, if the period ends in days with no stages.**

- Input: February 22 to 28 each have Arrival 10,000 received and 9,000 sent, Auction 9,200 and 7,000, and Billing 7,000 and 6,500. On March 1 an admin retires all three stages. On March 4, open the overview at 7 days, and press "Download as CSV".
- Right answer: the days on the screen, which are February 25 to 28, with 15,600 unexplained. README.md said that the CSV starts from the same days as the overview.
- What it did: the file has February 22 to 28, whose unexplained events add up to 27,300, and nothing says that it differs. It takes a pipeline that was left empty overnight, so it's rare.

### For the owner to decide
I saw each of these. They're allowed or named by README.md or NOTES.md, or could fairly be wanted, but they could hurt someone.

1. **An admin who has been disabled can come back through an invitation that they sent.** One invited another address as an admin, and was then disabled. The link still worked, and gave an admin's account. It shows on the People screen as invited, but nothing says who sent it. Should disabling someone end their open invitations?
2. **An admin with a second account can accept their own explanation,** as README.md's Limits says.
3. **"Select all" ticks a card that the lead is in the middle of rejecting.** Lena pressed Reject, typed a reason, and then pressed "Select all" and "Accept 2 selected". That explanation was accepted. NOTES.md allows it, but the ticket gives a box to a card "whose Accept button this person can press", and that card then has no such button.
4. **New counts can reopen an accepted explanation with no warning.** With a slow network, typing a count and pressing Enter saved it before the preview came. Changing the count back doesn't restore the acceptance.
5. **A stage that's retired early can't catch up on days from before the log began.** The first count was for February 28, and Auction was retired on March 1. Its team was then refused for February 27, when it was still running: "Auction isn't in the pipeline on that day."
6. **Names that look the same can belong to two accounts.** "Ann Lee" was accepted beside the same name with two spaces, and "lena" beside the same with a zero-width space or a Cyrillic "е". The history knows people only by name. Only an admin can do this.
7. **One account can use 1.8 GB of disk in 31 s,** by putting its day's allowance into one gap. Spread over 90 days, each allowance added 3 MB to the review queue's reply, or 13 MB with control characters as its text. The server still answered after 16 allowances of plain text. Nobody can remove those explanations, and a lead has to reject them one at a time.
8. **A batch over flooded days is refused in the store's words.** One of 42 ordinary explanations, on 42 flooded days, got "a change can write at most 67108864 bytes (max_change_bytes)…", which doesn't tell a lead to send fewer. It was refused whole, and its two halves then worked.
