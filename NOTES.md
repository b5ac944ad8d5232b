# Notes

## Rules that must always hold
1. A value is settled exactly when it has the required support and the required lead over every other value. A tie never settles.
2. Sources that copy each other can't add up: a group counts once for a value, at its highest weight.
3. An answer depends only on the current claims, weights and groups, and never on how or in what order they came about.
4. Every key that has a claim is in exactly one list, the one for its current answer, and no other key is in any.
5. A new weight, a new group, a copy and an update each return exactly the keys whose answer at the end differs from that at the start.
6. A call changes only the sources, claims, weights or groups that it names, except that a copy gives its original a group if it has none.
7. A call or an update happens whole or not at all, so one that's refused changes nothing.
8. An applied update leaves what its steps would have left one by one.
9. A preview changes nothing, and says just what applying would, whether that's changes or an error.
10. A new copy has exactly the claims that its original has, and is in one group with it, so that rule 2 covers them.
11. A call that changes the map visits only the keys that it names, and those of the sources that it reweighs, regroups, copies, replaces or removes. That goes for an update too, which doesn't recount a key for every step that touches it.
12. Apart from the tables that have to grow now and then, a copy's time and memory don't depend on sources that have none of its keys. If it's no heavier than its original, they don't depend on the other sources at all. At any weight, it needs about the memory that submitting its claims would, apart from the changes that it returns.
13. What a preview or an update costs depends on the claims that its keys have now, and not on those that they once had.

## Other rules
- The required support and lead are fixed when a map is made, and are the same for all its keys.
- A value with no rival needs the lead too, and its lead is its whole support. If that's too little, the key is short of evidence.
- A group whose members disagree counts once for each of their values, at the highest weight among the members that claim that value.
- A change of support alone isn't a changed answer.
- A weight of 0 silences a source. Its claims are kept, and keep their keys listed, but neither support nor dispute anything.
- A group has nothing to do with a source of the same name.
- A group that was made for a copy is a group like any other. Sources can join or leave it, and the original stays in it if the copy is removed.
