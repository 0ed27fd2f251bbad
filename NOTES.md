# Notes

## Rules that must always hold
1. An accepted map has at most 340 lines, no start plus its length passes 2^32, and no two of its
   lines overlap, on the inside or on the outside.
2. A namespace is never given an id that its parent's accepted map of the same kind doesn't have.
   A new map also has to be one that Linux would take: each outside range lies within one line of
   the parent's map, no range includes id 4294967295, and its text is under 4,096 bytes.
3. A namespace whose parent is unknown is always rejected.
4. A rejection names a line that really is at fault, and the true reason. A map with no fault is
   accepted, if its host has room for it.
5. Once a host is told that a map is accepted, that map is kept unchanged, in its order, for as long
   as its namespace is registered. A later proposal of that kind is accepted exactly when it has the
   same lines, each once, in any order, and nothing is then recorded.
6. Only a host's own key can change its tree, and no other host can see it.
7. No request takes a host past its limits on namespaces, long maps, rejected proposals and
   downloads, and what one host holds never counts against another. With the memory and the limit on
   open files that README.md advises, its slow or unread replies keep no auditor from its tree, and
   no other host from being served.
8. A removed operator can do nothing, and no spelling of their name brings them back. README.md says
   what to do about those whom an older build removed.
9. Traced through the maps up to the root, no uid or gid of an isolated namespace belongs to any
   namespace but itself, its ancestors and its descendants, however requests race. For that, its
   parent is the root or is isolated, and it shares no outside id with a sibling's map of the same
   kind.
10. Turning isolation on or off changes that one value, and no map, history or other namespace, and
    is refused if it would break rule 9. Once a host gets 200 for it, its later requests are judged
    by the new value, also after a crash.
11. An allocation takes the lowest free range, and gets `no_free_range` only if there's none. Its
    maps keep every rule that proposed ones do.

## Other rules
- A name has 1 to 255 ASCII letters, digits, dots, dashes and underscores, doesn't start with a dot,
  and is case-sensitive. Each host has its own names for namespaces. A tree lists them in ASCII
  order, so `10` comes before `9`, and `Pod` before `pod`.
- A root's maps are `0 0 4294967296`. It can't be removed or given others, and a host can't be
  removed. To retire a host, revoke its keys.
- A tree may be of any depth. A host has at most 100,000 namespaces at once, counting its root.
- Registering a name that's in use gets 409, even under the same parent, but an unknown parent's 422
  comes first. A registration with `"isolated":null` gets 400.
- A namespace's first 100 rejected proposals are kept, while the host has room. It has room for
  100,000 in all, of which 1,000 may have over ten lines. Others are judged as usual, and their
  replies say `"recorded":false`.
- A registration that repeats an `idempotency-key` gets its first reply, even if `isolated` has
  changed since, or the namespace has been removed.
- A proposal ignores `idempotency-key`, so a rejected one that's sent again is recorded again. So
  does an allocation, which never repeats a range that has since been freed, and a change of
  `isolated`, whose 200 always means that the namespace now has that value.
- A range that's allocated to a namespace which isn't isolated is free only at that moment. A
  sibling that isn't isolated either may still propose the same ids.
- A caller who may not allocate gets 403 or 404 even if the numbers are out of range, as for a
  proposal. A `length` over 2^32 isn't out of range: it gets `no_free_range`.
- A request that isn't a proposal for a registered namespace gets no verdict, and isn't recorded: 404
  for an unknown namespace, 413 for a body over 64 KiB, and 400 for a body that can't be read, as
  when a number isn't a signed 64-bit integer.
- `GET /hosts` takes a `limit` of 1 to 1,000, which is 100 if it's left out. A `from` that it never
  gave out, such as a host's name, gets the first page.
- A host that names another host gets 404.
- A tree or a history is sent as it was at its start, and isn't cut off for being slow. One that
  isn't read for 60 seconds is dropped, though behind a proxy that's left to the proxy. One of over
  64 KB has no `content-length`.
- Each host has at most 100 keys, and so do the auditors together. A key goes on working if the
  operator who made it changes their password. Revoking it also stops a proposal that's still
  arriving, with a 401 or a 503, and breaks off a tree or a history within about 30 seconds.
- If `OPERATOR_NAME` can't be added, as when its password is too short, a new server doesn't start.
  One that has an operator, even a removed one, logs a warning and starts.
