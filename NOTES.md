# Notes

## Open questions about the spec
- **Is a key whose values all lack support disputed, or short of evidence?** Short of evidence, even if they tie. A key is disputed only once some value has the required support.
- **Does a value with no rival need the lead?** Yes, and its lead is its whole support. If that's too little, the key is short of evidence, since nobody disputes it. This only arises when the required lead is above the required support.
- **What if a group's members disagree?** The group counts once for each of their values, at the highest weight among the members that claim that value.
- **Has an answer changed if only its support has?** No. It has changed if it goes between settled, disputed and short of evidence, or settles on another value.
- **Should a group have to be added before it's used, as a source does?** It doesn't. Any name makes a group, so a misspelled one ("Feed" for "feed") lets a copy count twice, with no error. An empty name is a group too, so sources that are given "" to mean "no group" count as copies of each other.
- **Is "several" sources on a key ever thousands?** It's taken to be up to about a hundred. More give the right answers, but slowly (README.md has the times), since each claim recounts its key. Running totals would cure that, and take more memory for every key.

## Rules that must always hold
1. A value is settled exactly when it has the required support and the required lead over every other value. A tie never settles.
2. Sources that copy each other can't add up: a group counts once for a value, at its highest weight.
3. An answer depends only on the current claims, weights and groups, and never on how or in what order they came about.
4. Every key that has a claim is in exactly one list, the one for its current answer, and no other key is in any.
5. Changing a source's weight or group revisits only that source's keys, and returns exactly those whose answer changed.
6. A call changes only the claim, weight or group that it names, and a refused call changes nothing.

## Other rules
- A key with no claims answers "short of evidence", but is in no list.
- A claim by a source of weight 0 is kept, and keeps its key listed, but neither supports nor disputes anything.
- A source stays once it's added. A weight of 0 silences it.
- Names are compared exactly, and a group has nothing to do with a source of the same name.
- The required support and lead are fixed when a map is made, and are the same for all its keys.
