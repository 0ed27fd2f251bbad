# Reviews

## 2027-01-07, at commit bbc426a
I found no wrong verdict, lost data, panic or leak between hosts. There's one minor bug.

### Bug: one host can take more memory than README.md allows for
- **Input.** With `STET_MEMORY=1G`, fill a host to every limit, as slow/fullest.py does. Start a
  download of its tree with its own key, and read that at 20 KB/s. Meanwhile remove each namespace
  and add it again, with its maps and its rejection. Do that three times, keeping the downloads
  open, and then start a fourth download. It takes about five minutes.
- **Right answer.** The server stays within about 680 MB, which README.md gives as the most for a
  host that "downloads that tree four times at once". The fourth download gets 200, as NOTES.md says.
- **What it did.** It grew by about 150 MB in each round, to about 850 MB resident with only three
  downloads open. The fourth got 503, and the log said that the process was near its memory limit.
  The memory came back when the downloads were closed.
- **Harm.** An operator who sizes a server by that figure has less room than they think. Another
  host was still served throughout, even one with 60,000 namespaces.

### For the owner to decide
These work as README.md or NOTES.md says. I tried each, and each could hurt a user.
1. **A host can clear its own record.** After a rejection, removing the namespace and registering it
   again leaves an empty history. And once 100 rejections are kept, later ones aren't recorded.
2. **An auditor can't tell that isolation was lifted for a while.** Turn it off for `db`, give its ids
   to a sibling, remove the sibling, and turn it on again. `db` then shows `"isolated":true` and an
   empty history. The server's log has the two requests, but not their values.
3. **An allocated range isn't reserved unless the namespace is isolated.** `a` is allocated
   `0 100000 65536`, and the same line is then accepted for `b`. Repeating the allocation still gets
   200, and neither can be isolated until the other is removed. That last refusal is the open
   question in NOTES.md.
4. **A repeated `idempotency-key` can report a namespace that's gone.** Register an isolated `r` under
   a key, remove it, and repeat the request. It gets 201 with `"isolated":true`, but `GET` gets 404.
5. **One host's idempotency keys can hold most of the memory.** With 32 API keys, 1.2 million
   registrations and removals took a 1 GB server to 730 MB in two minutes. That stayed after the API
   keys were revoked and the server was restarted. The host got 507, and another was still served.
6. **An old map that Linux would refuse is still "accepted" when it's sent again,** as for `app` and
   `all` in test/old-data.tar.xz.
7. **A removed operator can go on using any key that they kept,** until it's revoked.

### What I tried, on the built server
- 60,000 random registrations, proposals, allocations, changes of isolation and removals on 40
  hosts, against my own model that goes id by id. Replies, trees and histories agreed, through 80
  kills and restarts.
- The edges: 2^32, the 64-bit limits, 340 and 341 lines, 4,095 and 4,096 bytes, odd names and JSON,
  `accept-encoding`, HEAD, HTTP/1.0, paging, a host named `auditors`, and a removed operator.
- 16 callers allocating and isolating at once, through eight kills. Nothing that got 200 was lost,
  and no ranges overlapped. Of 30 callers racing for a host's last nine places, nine got one.
- Data files cut short, changed or missing, the folder linked or replaced while in use, and a second
  server on the same data. It either had all of the data or refused to go on.
- A tree of 100,000 namespaces, one 20,000 deep, and downloads as slow as 1 KB/s for 150 s.
  slow/siblings.py passes, with medians of 14 to 39 ms.
- Floods by one host: 700 allocations, 5,000 unread downloads and 1,000 unread histories at once.
  Other callers were answered within 0.2 s.

I didn't try a full disk, or write any map to a real kernel.

## 2027-01-07, a second review, at commit de0fa83
I looked where the first review didn't, and found no wrong verdict, lost data, panic or leak between
hosts. There are two minor bugs.

### Bug: a removed operator comes back if a letter outside ASCII changes case
- **Input.** Start the server three times, with the same `OPERATOR_PASSWORD`: first with
  `OPERATOR_NAME=Émile`, then with `REMOVE_OPERATOR=Émile` as well, and then with only
  `OPERATOR_NAME=émile`. Log in as `Émile`.
- **Right answer.** 401, as it is for `Emile` and `emile`. README.md says that operators "stay removed
  even if `OPERATOR_NAME` names them", and both a login and `REMOVE_OPERATOR` ignore such a letter's
  case.
- **What it did.** The login got 200, and its session made a key for a host. The start logged no
  warning. The same goes for `José` and `JOSÉ`, and for `Ольга` and `ольга`. The login also works if
  the third start spells `José` with a combining accent.
- **Harm.** A removed operator is let in again, with the password in the settings. It takes someone
  who runs the server to respell the name there, so no caller can bring it about.

### Bug: unread histories take a host past README.md's memory, and shut auditors out of its tree
The first review passed the same figure by replacing namespaces. This way only reads, and takes
seconds.
- **Input.** With `STET_MEMORY=1G`, fill a host as slow/fullest.py does. Remove 100 of the namespaces
  that have a long rejection, and give one other namespace 100 rejections of 1,820 lines. Its history
  is then 6.6 MB. With the host's key, start four downloads of its tree, and ask for that history on
  100 connections, one after another. Read only each status line. Then have an auditor ask for the
  tree.
- **Right answer.** The server stays within about 680 MB, as README.md says, and the auditor gets 200,
  since NOTES.md gives each auditor four downloads of their own.
- **What it did.** Forty of the histories got 200, and the rest 503. The server went from about 565 MB
  resident to 810 MB. The auditor got 503, and so did the host's own allocation. A second run did the
  same.
- **Harm.** A host at its limits can put off its own audit. Another host was still served. In two runs
  that read the replies at 20 KB/s, with three more hosts stored, only 32 histories were held. The
  server then stayed above 730 MB, but the auditor was served.

### For the owner to decide
I tried each of these. None breaks a written rule, but each could hurt a user.
1. **A container can be approved as the host's real root.** Under `root`, `0 0 1` is accepted as both
   maps. SPEC.md is about unprivileged containers, but the root's ids can't be narrowed.
2. **Behind a proxy, a stranger can keep an operator from logging in.** While wrong passwords for
   `olga` came from one forwarded address, ten right ones from another all got 429. With
   `STET_BEHIND_PROXY=https`, all ten got 200. README.md's advice on deploying names only `HOSTS`.
3. **One auditor's key can use up the memory for downloads,** since its limit is for each tree. Twelve
   hosts of 20,000 namespaces took 110 MB of a 256 MB server. After 26 unread downloads of eleven
   trees it was at 203 MB, and that auditor's next ones got 503. The twelfth host was still served.
4. **A history is never compressed.** With `accept-encoding: gzip`, the one above is still 6.6 MB,
   where gzip would make it 31 KB. SPEC.md asks that only of trees, but it's the same slow link.
5. **`/healthz` gets 200 while nothing can be saved,** and even logins get 507.

### What I tried, on the built server
- A disk that takes no writes, by a limit on file size and by injected ENOSPC and EIO. Writes got 507
  or 503, trees could be read, and writing resumed by itself. After a kill, the data matched the
  replies. A start that couldn't save `REMOVE_OPERATOR` served nobody.
- Full memory, and a restart after it. Logins, revocations and removals still worked.
- Six stops, by SIGKILL or SIGTERM, while the journal was being rewritten with a full host in it. Its
  tree was the same byte for byte, and all 3,743 allocations that another host got meanwhile were kept.
- Going back to the build before isolation, with an isolated namespace stored. It refused to start,
  and the data was unharmed.
- Removing operators with odd names, and from all three older builds' data. Odd labels for keys, 160
  requests racing for the auditors' last 98 keys, and six racing changes of a password.
- Revoking a key or logging out during a slow download, plain, gzipped or over HTTP/1.0. Each was
  broken off in 20 s. After 300 abandoned downloads, the host still had exactly four.
- 12,400 and 50,000 siblings with the longest names, one in fifty of them isolated, on nearly full
  hosts. The median proposal or allocation took 21 to 44 ms.

I didn't fill a real disk, or write any map to a real kernel.
