# Reviews

## 2027-01-09, at fbf88cd
**No bug found.**

### What was tried
All of it ran in built programs that import the package.
- 75,000 random calls and updates, 1,837 of them copies that succeeded, against a new model written from the spec. Every result, error, answer, support and list matched. They had many ties, weights of 0, the largest weights and rules, names that are empty or look alike, and groups named like those that a copy makes.
- The same run for seven kinds of map, five of them outside the proofs: optional optionals, tuples, lists, records with recursive values, and bytes with Decimals.
- Arguments borrowed from the map that the call changes, a saved copy of a map, and a weight or a lead out of range, which panics in the caller as README.md says.
- Speed: a million keys at five strides, a million editions in one update, five million submissions and withdrawals, and 300,000 sources tied on one key. Each took under 2 s.
- README.md's two examples, the demo, and its advice for a library that proves it can't panic.

### For the owner to decide
These follow the rules in README.md and NOTES.md, but could hurt a user. The first two use a map that requires a support of 3 and a lead of 2, where Corey (weight 2, no group) claims washer 3.
1. **Regrouping an original lets its copy add up with it.** Copy Corey as Dunn, with weight 2, and washer stays short of evidence. Then call `set_group("Corey", "feed")`. Dunn stays behind in "Corey and copies", so washer settles with a support of 4, on one catalog's word. Removing Corey and adding it again as it was first entered does the same. The user never chose that group, and may not know of it. This bears on the open question in NOTES.md.
2. **A slip in a group's name changes answers, with no error.** With Corey in "feed", and a second such source in "Feed", washer settles. With two independent sources both given `""` for "no group", it stays short of evidence.
3. **Copying many sources that have no group takes time that grows with their square.** With one key each, copying 10,000 took 0.4 s, and 100,000 took 66 s. With groups, 100,000 took 0.2 s.
4. **So does making many copies of one catalog.** For 1,000 keys, 100 copies took 0.4 s, and 1,000 took 30 s. README.md's cure for crowded keys is one update, but a copy can't be a step, so the user has to write editions.
5. **A large copy can nearly triple the memory in use.** Copying a million keys raised the peak from 197 MB to 561 MB with one source, and from 402 MB to 940 MB with three. Running out of memory is outside the proofs.

## 2027-01-09, at 19fabb0
**No bug found.** This review looked where the one above didn't.

### What was tried
All of it ran in programs that import the package, and the first two in a release build.
- Every way for four sources to have a weight from 0 to 3, one of two groups or none, and one of three values or no claim, under each required support and lead from 1 to 5. All 132 million answers matched a new model. So did the lists, and a record kept only from the returned changes.
- Every update of up to five steps, out of 28 steps on two sources, as far as its first bad step. All 1.4 million, a third of them refused, matched their previews and the same work done by single calls. README.md has that as only tested.
- Speed on 18 kinds of map with 200,000 keys, chosen to hash badly: numbers that differ only in their high bits, long texts that differ at one place, arrays, lists, records, variants, Frozens, Boxes and Durations. None was out of proportion to its size. A value nested three million deep worked too.
- Long use. Two million rounds of adding, copying, being refused and removing stayed at 13 MB. A chain of 500,000 copies of copies, each outliving its original, ended with the first one's support.
- Callers: working through a list while changing the map, 1,000 tasks that copy and submit to one shared map, and rules and steps read from JSON, where a weight or a lead out of range is refused.
- The demos from before updates and before copies print the same with today's package. `stet release --scripts` passes.

Builds for JavaScript and Wasm weren't tried.

### For the owner to decide
These break no rule in README.md or NOTES.md, but could hurt a user. The first four use a map that requires a support of 3 and a lead of 2, where Acme and Corey (weight 3 each, no group) both claim bolt 40 and nut 40.
1. **A preview can show nothing for an update that wipes a catalog.** `[:edition("Acme", [])]`, as an empty download would give, previews and applies with no changes, since Corey still settles both keys. Acme has lost all its claims. A preview reports only answers, so it's no check for an edition that was cut short.
2. **The changes aren't enough to follow the lists.** Apply `[:remove_source("Acme"), :edition("Corey", [("pin", 5)]), :set_weight("Corey", 1)]`. It reports that bolt and nut are now short of evidence, but that list holds only pin, which isn't reported. A caller who keeps a queue of such keys from the changes gets all three wrong.
3. **A conflict between light sources isn't listed as disputed.** Set both weights to 2, and submit Corey's bolt 4000. Bolt is short of evidence, like a key that only one of them mentions, and `disputed()` is empty. Someone who reads that list for catalog errors misses it.
4. **A slip in a key settles both sides of a conflict.** Acme's `"pin"` 5 and Corey's `"pin "` 6 are both settled, with no dispute. README.md warns of this for a group's name, but not for keys.
5. **One function can't pass on the errors of updates to maps with different key types.** A `main` that calls `apply` on an `Agreement<Text, Int>` and on an `Agreement<Int, Int>` doesn't compile (`type-shape`) until it catches one of them. README.md doesn't say so.
6. **A key that once had many sources stays slow in updates.** With one source left on 1,000 keys, 1,000 previews of a new weight took 1.1 s if those keys once had 1,000 sources, and 8.8 s if they had 5,000. If they never had others, it's 0.08 s.
7. **The time of a submission also grows with the size of the key's values,** which README.md leaves out. For 100 sources on 1,000 keys, single calls took 0.5 s with values of 8 bytes, 2.3 s with 1 KB, and 15 s with 10 KB. As one update, the last took 2 s.
