# Notes
## Open questions
- **What is the offset?** SPEC.md only calls it small. It's taken to be the receiver's own tuning error in hertz. It's stored and listed, but it doesn't move a spot's frequency, and neither it nor the signal strength decides what's flagged.
- **Is a call judged once, or wherever it was heard?** Each spot is judged in the windows around itself, and gets its own line. So a call can be a bust on one band and a real station on another.
- **Are two swapped characters one edit?** They're taken to be two, since a decoder mishears characters and doesn't swap them. An edit changes, adds or drops one character.

## Rules that must always hold
1. A call is only ever flagged in favour of a different call exactly one edit away, never itself.
2. The suggested call was heard within the frequency and time windows at least the ratio times as often as the flagged one.
3. The counts are the ones that I'd get by counting each spot's neighbours one by one.
4. Reading a spot record and writing it back gives the same bytes.
5. Every spot that has such a call nearby is reported, once.
6. A file that's cut short is refused, and never read as a shorter log.
