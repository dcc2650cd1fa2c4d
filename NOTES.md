# Notes

## Open questions for the owner
- **How many branches are "several"?** Three, for now.
- **Which piece of a split campaign keeps the verdict?** An analyst posts a verdict on the report that they examined, and it stays with that report's piece. The other pieces get what they'd have had without the link, which may be no verdict.
- **What do people see while opposite verdicts wait for an analyst?** Whoever had a verdict keeps it, and a warning that was up stays up, so that one odd report can't silence it. Everyone else gets no verdict, even if their report matches only one side.
- **Should "legitimate" spread as "scam" does?** It does. So a scam that quotes the credit union's real number inherits the verdict on a real notice with that number. Analysts should mark the credit union's own details harmless from the start.
- **When are two web addresses the same?** When their host and path are. The query is ignored, since scams vary it for each victim. A host alone isn't enough, since unrelated messages share link shorteners.
- **Where is the credit union?** In North America: a number with no country code is read as +1.

## Rules that must always hold
1. My report is in the same campaign as another exactly when a chain of shared details, none of them harmless, connects the two.
2. When a detail is marked harmless, campaigns, verdicts and warnings are exactly what they'd be if it had never linked anything.
3. I get my campaign's verdict. But when opposite verdicts meet, neither reaches anyone new until an analyst decides.
4. Every branch is warned once a confirmed scam has been reported at three branches, and about nothing else.
5. I'm never shown a web address from a report in a form that I could click.
6. Only analysts post verdicts or mark details, and only they and I can read what I pasted.
7. A report or a verdict that was accepted is never lost or altered.
