# Reviews

## 2027-01-09, at fbf88cd
**No bug found.**

### What was tried
All of it ran in built programs that import the package.
- 75,000 random calls and updates, 1,837 of them copies that succeeded, against a new model written from the spec. Every result, error, answer, support and list matched. They had many ties, weights of 0, the largest weights and rules, names that are empty or look alike, and groups named like those that a copy makes.
- The same run for seven kinds of map, five of them outside the proofs: optional optionals, tuples, lists, records with recursive values, and bytes with Decimals.
- Arguments borrowed from the map that the call changes, a saved copy of a map, and a weight or a lead out of range, which panics in the caller as README.md says.
- Speed: a million keys at five strides, a million editions in one update, five million submissions and withdrawals, and 300,000 sources tied on one key. Each took under 2 s.
- README.md's two examples, the demo, and its advice for a library that proves it can't panic.

### For the owner to decide
These follow the rules in README.md and NOTES.md, but could hurt a user. The first two use a map that requires a support of 3 and a lead of 2, where Corey (weight 2, no group) claims washer 3.
1. **Regrouping an original lets its copy add up with it.** Copy Corey as Dunn, with weight 2, and washer stays short of evidence. Then call `set_group("Corey", "feed")`. Dunn stays behind in "Corey and copies", so washer settles with a support of 4, on one catalog's word. Removing Corey and adding it again as it was first entered does the same. The user never chose that group, and may not know of it. This bears on the open question in NOTES.md.
2. **A slip in a group's name changes answers, with no error.** With Corey in "feed", and a second such source in "Feed", washer settles. With two independent sources both given `""` for "no group", it stays short of evidence.
3. **Copying many sources that have no group takes time that grows with their square.** With one key each, copying 10,000 took 0.4 s, and 100,000 took 66 s. With groups, 100,000 took 0.2 s.
4. **So does making many copies of one catalog.** For 1,000 keys, 100 copies took 0.4 s, and 1,000 took 30 s. README.md's cure for crowded keys is one update, but a copy can't be a step, so the user has to write editions.
5. **A large copy can nearly triple the memory in use.** Copying a million keys raised the peak from 197 MB to 561 MB with one source, and from 402 MB to 940 MB with three. Running out of memory is outside the proofs.
