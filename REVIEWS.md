# Reviews

## 2027-01-07, at commit bbc426a
I found no wrong verdict, lost data, panic or leak between hosts. There's one minor bug.

### Bug: one host can take more memory than README.md allows for
- **Input.** With `STET_MEMORY=1G`, fill a host to every limit, as slow/fullest.py does. Start a
  download of its tree with its own key, and read that at 20 KB/s. Meanwhile remove each namespace
  and add it again, with its maps and its rejection. Do that three times, keeping the downloads
  open, and then start a fourth download. It takes about five minutes.
- **Right answer.** The server stays within about 680 MB, which README.md gives as the most for a
  host that "downloads that tree four times at once". The fourth download gets 200, as NOTES.md says.
- **What it did.** It grew by about 150 MB in each round, to about 850 MB resident with only three
  downloads open. The fourth got 503, and the log said that the process was near its memory limit.
  The memory came back when the downloads were closed.
- **Harm.** An operator who sizes a server by that figure has less room than they think. Another
  host was still served throughout, even one with 60,000 namespaces.

### For the owner to decide
These work as README.md or NOTES.md says. I tried each, and each could hurt a user.
1. **A host can clear its own record.** After a rejection, removing the namespace and registering it
   again leaves an empty history. And once 100 rejections are kept, later ones aren't recorded.
2. **An auditor can't tell that isolation was lifted for a while.** Turn it off for `db`, give its ids
   to a sibling, remove the sibling, and turn it on again. `db` then shows `"isolated":true` and an
   empty history. The server's log has the two requests, but not their values.
3. **An allocated range isn't reserved unless the namespace is isolated.** `a` is allocated
   `0 100000 65536`, and the same line is then accepted for `b`. Repeating the allocation still gets
   200, and neither can be isolated until the other is removed. That last refusal is the open
   question in NOTES.md.
4. **A repeated `idempotency-key` can report a namespace that's gone.** Register an isolated `r` under
   a key, remove it, and repeat the request. It gets 201 with `"isolated":true`, but `GET` gets 404.
5. **One host's idempotency keys can hold most of the memory.** With 32 API keys, 1.2 million
   registrations and removals took a 1 GB server to 730 MB in two minutes. That stayed after the API
   keys were revoked and the server was restarted. The host got 507, and another was still served.
6. **An old map that Linux would refuse is still "accepted" when it's sent again,** as for `app` and
   `all` in test/old-data.tar.xz.
7. **A removed operator can go on using any key that they kept,** until it's revoked.

### What I tried, on the built server
- 60,000 random registrations, proposals, allocations, changes of isolation and removals on 40
  hosts, against my own model that goes id by id. Replies, trees and histories agreed, through 80
  kills and restarts.
- The edges: 2^32, the 64-bit limits, 340 and 341 lines, 4,095 and 4,096 bytes, odd names and JSON,
  `accept-encoding`, HEAD, HTTP/1.0, paging, a host named `auditors`, and a removed operator.
- 16 callers allocating and isolating at once, through eight kills. Nothing that got 200 was lost,
  and no ranges overlapped. Of 30 callers racing for a host's last nine places, nine got one.
- Data files cut short, changed or missing, the folder linked or replaced while in use, and a second
  server on the same data. It either had all of the data or refused to go on.
- A tree of 100,000 namespaces, one 20,000 deep, and downloads as slow as 1 KB/s for 150 s.
  slow/siblings.py passes, with medians of 14 to 39 ms.
- Floods by one host: 700 allocations, 5,000 unread downloads and 1,000 unread histories at once.
  Other callers were answered within 0.2 s.

I didn't try a full disk, or write any map to a real kernel.
