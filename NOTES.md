# Notes

## Open questions about the spec
1. **May one outside range span two adjacent lines of the parent's map?** Here it may, since the
   spec speaks of the parent's "mapped set". Linux wants each range inside a single parent line, so
   it would refuse such an approved map.
2. **May a range include id 4294967295?** Here it may, since the spec only refuses a start plus a
   length that *passes* 2^32. Linux reserves that id, and refuses a sum of exactly 2^32.
3. **Should a map's size as text be limited?** Here it isn't. Linux refuses a write of a page or
   more, usually 4,096 bytes, which 340 lines of large numbers exceed.
4. **May an accepted map be replaced?** Here it may not, as in Linux. A narrower map could leave
   the children's accepted maps outside it.

## Rules that must always hold
1. No two lines of an accepted map overlap, on the inside or on the outside.
2. A namespace is never given an id that its parent doesn't have: each outside range lies wholly
   within the inside ranges of the parent's accepted map of the same kind.
3. An accepted map has at most 340 lines, and no start plus its length passes 2^32.
4. A namespace whose parent is unknown is always rejected.
5. A rejection names a line that really is at fault, and the true reason. A map with no fault is
   accepted.
6. Once a host is told that a map is accepted, that map is kept unchanged for as long as its
   namespace is registered.
7. Only a host's own key can change its tree, and no other host can see it.
