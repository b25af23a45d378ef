# Notes

## Open questions about the spec
- **How do the libraries take calls?** The spec names no system. The program speaks one small JSON API of its own, so a real library needs an adapter.
- **What does a closed day stop?** We assume that a closed library renews nothing and takes no returns, and that it moves a due date on to its next open day.
- **Can two groups read one title?** We allow it. Their needs add up on the days when both are reading, and the title's shortage is that of its worst day.

## Rules that must always hold
1. A renewal that got no answer is checked before it's repeated, even after a crash, so no allowance is wasted.
2. A renewal that wouldn't move the due date is never sent.
3. A book that a group still needs is renewed as late as possible, with days left to try again.
4. Open requests for a title never exceed its projected shortage.
5. When a copy can't be kept until its group finishes, another edition or another library's copy is requested.
6. No book becomes overdue without being on the volunteers' list.
