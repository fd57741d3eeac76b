# Notes

## Open questions
The brief is silent on these. Each says what the app does until the owner decides.

- **May an explanation point the other way from its gap?** A stage could remove 1,000 duplicates and add 200 retries, for a gap of 800. The brief says "part of a gap", so here it may not: the engineer claims 800, and gives the two halves in the note.
- **Has a gap changed if both of its counts move by the same amount?** Here it hasn't. A gap is its size, so its explanations stay accepted.
- **May a lead accept their own explanation?** Here they may not, so an exchange needs two leads or admins if either of them explains gaps.
- **Whose midnight ends a day?** Here it's UTC's, for every team, since counts that are cut at different hours can't be compared.

## Rules that always hold
Who may do what:

- Only people who were invited can sign in, and a visitor sees nothing. Everyone who is signed in sees every count, gap and explanation.
- Only a stage's team can enter, correct or clear its counts. That goes for leads and admins too.
- Anyone who is signed in can explain any gap, in their own name. Only its author can reword or withdraw an explanation.
- Only a lead or an admin can accept or reject an explanation, and never their own.
- Only an admin can change the pipeline, or who is on a team.

The figures:

- A day's signed gaps add up to its first count minus its last.
- A missing count is never treated as zero. The gaps on each side of it are unknown, and nobody can explain them.
- A gap's accepted explanations all point the same way as it does, and never add up to more than it.
- Changing a count reopens the accepted explanations of every gap whose size it changes, and no others.
- An accepted explanation says what it said when it was accepted.
- Nobody enters counts for a day that hasn't begun.
- Changing the pipeline never loses a count or an explanation.
- Every change to a day is in its history, with who made it, and the history is never rewritten.
