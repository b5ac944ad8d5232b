# Notes

## Open questions about the spec
None.

## Rules that must always hold
1. A value is settled exactly when it has the required support and the required lead over every other value. A tie never settles.
2. Sources that copy each other can't add up: a group counts once for a value, at its highest weight.
3. An answer depends only on the current claims, weights and groups, and never on how or in what order they came about.
4. Every key that has a claim is in exactly one list, the one for its current answer, and no other key is in any.
5. Changing a source's weight or group revisits only that source's keys, and returns exactly those whose answer changed.
6. A call changes only the sources, claims, weights or groups that it names, and a refused call changes nothing.
7. An update happens whole or not at all. A refused one, or a preview, changes nothing.
8. An applied update leaves what its steps would have left one by one, and returns exactly the keys whose answer at the end differs from that at the start.
9. A preview says just what applying would, whether that's changes or an error.
10. An update visits only the keys that its steps name, and those of the sources that they reweigh, regroup, replace or remove. A key isn't recounted for every step that touches it.
11. A new copy has exactly the claims that its original has, and is in one group with it, so that rule 2 covers them.
12. Copying visits only the original's keys, and returns exactly those whose answer changed. A refused copy changes nothing.
13. Apart from the tables that have to grow now and then, a copy's time and memory don't depend on sources that have none of its keys. If it's no heavier than its original, they don't depend on the other sources at all. At any weight, it needs about the memory that submitting its claims would, apart from the changes that it returns.
14. What a preview or an update costs depends on the claims that its keys have now, and not on those that they once had.

## Other rules
- A key is disputed only once some value has the required support. So a tie below that is short of evidence.
- A value with no rival needs the lead too, and its lead is its whole support. If that's too little, the key is short of evidence.
- A group whose members disagree counts once for each of their values, at the highest weight among the members that claim that value.
- A change of support alone isn't a changed answer.
- Any name makes a group, even an empty or a misspelled one.
- A single submission recounts its key, and may be slow if thousands of sources have claims about it.
- It's for the caller to check that a weight or a rule is in range, in an update's steps too.
- A key with no claims answers "short of evidence", but is in no list.
- A claim by a source of weight 0 is kept, and keeps its key listed, but neither supports nor disputes anything.
- A source stays until an update removes it. A weight of 0 silences it.
- Names are compared exactly, and a group has nothing to do with a source of the same name.
- The required support and lead are fixed when a map is made, and are the same for all its keys.
- A group that was made for a copy is a group like any other. Sources can join or leave it, and the original stays in it if the copy is removed.
