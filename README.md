# ID Map Write Validator

This is an HTTP service for hosts that run unprivileged Linux containers. It checks which user and
group ids a container is about to be given, and keeps a record for auditors.

Each such container runs in a user namespace, which has ids of its own. The namespace's *uid_map*
says which of its parent's user ids those stand for, and its *gid_map* does the same for groups. A
map is a list of lines, each with an inside start, an outside start and a length. For example,
`0 100000 65536` makes the container's ids 0 to 65535 the parent's ids 100000 to 165535. A mistake
there can let one container act as another's users.

A host registers its namespaces here, and proposes each map before it uses it. The service either
accepts and stores the map, or names the line and the reason for rejecting it. **The host still
writes the map itself,** to `/proc/PID/uid_map` or `/proc/PID/gid_map`. The service never touches a
host, and can't tell whether the host wrote what was accepted.

The service can also keep a namespace's ids apart from its siblings', and hand out a free range.
Auditors download each host's whole tree of namespaces, with gzip if they ask for it. NOTES.md has
the rules that must always hold, and the finer points that aren't here.

## A first example

You need `stet`, bash, and curl 7.82 or later. In this folder, build the server and start it with
its first operator, who is a person that adds hosts and makes their keys.

    stet build
    OPERATOR_NAME=olga OPERATOR_PASSWORD='correct horse battery' tmp/main

Once it prints `ready 8080`, go on in a second terminal. The operator logs in, adds a host named
`web`, and makes a key for it and another for an auditor. A key is only shown once.

    url=http://127.0.0.1:8080
    call() { curl -s -H "Authorization: Bearer $1" "$url$2" "${@:3}"; echo; }
    field() { sed -E "s/.*\"$1\":\"([^\"]*)\".*/\1/"; }

    operator=$(curl -s $url/login --json '{"name":"olga","password":"correct horse battery"}' | field token)
    call $operator /hosts --json '{"name":"web"}'
    host=$(call $operator /hosts/web/keys --json '{"label":"web"}' | field key)
    auditor=$(call $operator /auditor-keys --json '{"label":"Ada"}' | field key)

Each host starts with a namespace named `root`, which has every id. The host registers `pod` under
it, and proposes a uid_map. That's accepted, so the host may now write it.

    call $host /hosts/web/namespaces --json '{"name":"pod","parent":"root"}'
    call $host /hosts/web/namespaces/pod/uid_map -X PUT --json '{"lines":[{"inside":0,"outside":100000,"length":65536}]}'
    # {"verdict":"accepted"}

A namespace under `pod` can only be given ids that `pod` has, which are 0 to 65535.

    call $host /hosts/web/namespaces --json '{"name":"app","parent":"pod"}'
    call $host /hosts/web/namespaces/app/uid_map -X PUT --json '{"lines":[{"inside":0,"outside":65000,"length":1000}]}'
    # {"verdict":"rejected","error":"not_in_parent","message":"line 1: the parent doesn't map outside id 65536","line":1,"id":65536,"recorded":true}

An isolated namespace shares no ids with its siblings. Here the service chooses a free range for one.

    call $host /hosts/web/namespaces --json '{"name":"vault","parent":"root","isolated":true}'
    call $host /hosts/web/namespaces/vault/allocation --json '{"length":65536,"pool_start":100000,"pool_length":1000000}'
    # {"verdict":"accepted","lines":[{"inside":0,"outside":165536,"length":65536}]}

The auditor downloads the tree, and the history of what was rejected for `app`.

    call $auditor /hosts/web/tree --compressed
    call $auditor /hosts/web/namespaces/app/rejections

## Routes

| Route | Who | What it does |
|-|-|-|
| `POST /hosts/:host/namespaces` | that host | Registers `{name, parent}`, which may add `"isolated":true`. An unknown parent gets 422 `unknown_parent` |
| `PUT /hosts/:host/namespaces/:name/uid_map`, `…/gid_map` | that host | Judges `{lines}`: 200 if it's accepted, and 422 if it's rejected |
| `POST /hosts/:host/namespaces/:name/allocation` | that host | Gives it the lowest free range for `{length, pool_start, pool_length}`, as both maps |
| `PUT /hosts/:host/namespaces/:name/isolated` | that host | Takes `{isolated}`, turns its isolation on or off, and replies as `GET` does |
| `DELETE /hosts/:host/namespaces/:name` | that host | Removes a namespace that has no children |
| `GET /hosts/:host/namespaces/:name` | that host, auditors, operators | `{name, parent, uid_map, gid_map, isolated}`. A map is null until one is accepted |
| `GET /hosts/:host/namespaces/:name/rejections` | the same | Its rejected proposals, oldest first |
| `GET /hosts/:host/tree` | the same | `{host, namespaces}`: every namespace at one moment, in a flat list by name |
| `GET /hosts?from=&limit=` | auditors, operators | A page of hosts. Pass its `next` as `from` |
| `POST /hosts` | operators | Adds `{name}` |
| `POST`, `GET /hosts/:host/keys` and `/auditor-keys` | operators | Makes a key from `{label}`, or lists them. Ten minutes after logging in, add `password` |
| `DELETE /hosts/:host/keys/:id`, `/auditor-keys/:id` | operators | Revokes a key |
| `POST /login`, `/logout`, `/password` | operators | `/password` takes `{password, new_password}` |
| `GET /healthz` | anyone | Says that the server is up. It gets 200 even while nothing can be saved, as on a full disk |

## Proposing a map

A proposal's *verdict* is that it's accepted or rejected, and a rejection is recorded in the
namespace's history while that has room. Any other error is a *refusal*, which gets no verdict and
isn't recorded.

A rejection's `error` is the first of these that applies, reading each row from the left. The rows
from `no_length` to `text_too_long` are tried on each line in turn, and `line` counts from 1.

| `error` | Why |
|-|-|
| `already_written` | A different map was already accepted. The same lines, each once and in any order, are accepted again, and the stored order stays |
| `parent_has_no_map` | The parent has no accepted map of this kind yet |
| `no_lines`, `too_many_lines` | A map has 1 to 340 lines. For too many, `line` is 341 |
| `no_length` | The length is less than 1 |
| `inside_negative`, `outside_negative` | That start is less than 0 |
| `inside_overflow`, `outside_overflow` | That start plus the length passes 2^32 |
| `inside_overlap`, `outside_overlap` | That range overlaps an earlier line's. `other_line` is the first such line |
| `not_in_parent` | `id` is the first id of the outside range that isn't in the parent's inside ranges |
| `inside_reserved`, `outside_reserved` | That range includes id 4294967295, which Linux reserves |
| `spans_parent_lines` | The outside range isn't within a single line of the parent's, even if those lines adjoin. `id` is its first id past the line in which it starts, so split it there |
| `text_too_long` | This line takes the map past 4,095 bytes, counting for each line its three numbers in decimal, two spaces and a newline. The limit is the same whatever the host's page size |
| `shared_with_sibling` | Every line has passed the rows above, but `line` is the first with an outside id that it may not share. `id` is its lowest such id, and `sibling` is the first by name that it may not share it with |

The root has every one of the host's ids, and that can't be narrowed. So `0 0 1` is accepted under
the root, although it makes the container's root the host's real root. A host that wants only
unprivileged containers has to keep that id out of its proposals and its pools.

A *long map* is an accepted one of over ten lines, and a host may hold 2,000, counting both kinds.
One more that would be accepted is refused with 409 `too_many_long_maps`, and nothing is stored.
Removing a namespace makes room.

## Isolated namespaces

Siblings are a host's namespaces that have the same parent. Two siblings' maps of the same kind may
not share an outside id if either sibling is isolated, whichever map came first. Siblings of which
neither is isolated may share. Removing a namespace frees its ids at once.

An isolated namespace's parent has to be the root or be isolated itself. Otherwise its registration
gets 422 `parent_not_isolated`, if nothing else refuses it. Its children needn't be isolated. Roots
aren't isolated.

A host can turn a namespace's isolation on or off, with or without its maps, by sending
`{"isolated":true}` or `{"isolated":false}`. From then on it's treated as if it had been registered
with that value. Nothing else changes, and nothing is recorded. The rules above still have to hold
afterwards, so isolation is turned on from the top down, and off from the bottom up. The first of
these applies, and only the last row changes anything.

| Reply | Why |
|-|-|
| 400 | `isolated` is missing, or is neither true nor false |
| 404 `unknown_namespace` | It isn't registered |
| 409 `is_root` | It's the root, whichever value is sent |
| 200 | It already has that value. So a lost reply can be asked for again |
| 422 `parent_not_isolated` | It would be isolated, and its parent is neither the root nor isolated |
| 409 `shared_with_sibling` | It would be isolated, and shares an outside id with a sibling's map of the same kind. The message gives the lowest such uid, or else the lowest such gid |
| 409 `has_isolated_children` | It would no longer be isolated, and one of its children is |
| 200 | It now has that value |

## Allocating a range

The pool is the parent's ids that may be given out, as in /etc/subuid. The service finds the lowest
`start` for which the line `0 start length` has its outside range in the pool, would be accepted as
a proposal for both maps, and shares no outside id with either map of any sibling, isolated or not.
It stores that line as both maps. Otherwise nothing is stored or recorded, and the first of these
applies.

| Reply | Why |
|-|-|
| 400 | Either length is under 1, `pool_start` is negative, or the pool passes 2^32 |
| 404 `unknown_namespace` | It isn't registered |
| 200, with the stored line | Both maps already are the same single line, with inside 0, that length, and its outside range in the pool. So a lost reply can be asked for again |
| 409 `already_written` | It has either map |
| 409 `parent_has_no_map` | Its parent lacks either map |
| 409 `no_free_range` | There's no such `start` |

An allocation, a proposal for an isolated namespace or turning isolation on goes through all of the
siblings, and any other proposal through the isolated ones. For 50,000 of one line each that takes
under 100 ms, and for a host at every limit about 0.3 s. The server makes no other change meanwhile.

## Trees and histories

An auditor sees what's registered now, and not what once was. Removing a namespace frees its name,
and its maps and its history go with it, so a host can clear its own record. A history has only
rejected proposals, and doesn't show that isolation was turned off or on.

A tree is sent with gzip to a client that accepts it. A history is never compressed, and can take
over 6 MB.

A host, an auditor's key or an operator has at most four downloads of one tree at once, and apart
from those, is sent at most four of one host's histories. A host's keys share its four of each.
Another waits up to 10 seconds for its turn, and then gets 429 `too_many_downloads`. The four are
for each tree, so one auditor's key can hold many downloads, and the memory that each takes.

## Running it

The server listens on `HOST` and `PORT` (127.0.0.1:8080), and saves its data in `DATA` (data/).
`OPERATOR_NAME` and `OPERATOR_PASSWORD` add an operator the first time that the name is seen.

To remove an operator, start the server with `REMOVE_OPERATOR=olga`. Their sessions and logins then
get 401. They stay removed even if `OPERATOR_NAME` names them, in any spelling that a login takes
for the same name, such as `émile` for `Émile`. The keys that they made work until they're revoked,
so revoke any that they may have kept. If the name is no operator's, the server logs a warning and
starts as usual. No route removes an operator.

`REMOVE_OPERATOR` ignores case, as a login does, and outranks an `OPERATOR_NAME` of the same name.
It may remove the last operator, and another can then be added under a new name. If the removal
can't be saved, the server doesn't start.

## Deploying it

Set `HOSTS` to the names that the server is called by, and size its memory as the next section says.
Behind a reverse proxy or a load balancer, set `STET_BEHIND_PROXY` too:

    HOSTS=idmap.example.com STET_BEHIND_PROXY=https tmp/main

Wrong passwords are limited by the client's address. Without that setting every client has the
proxy's, so a stranger's guesses can keep an operator from logging in, and so from revoking a key.
With it, the address comes from `x-forwarded-for`.

| `STET_BEHIND_PROXY` | Use it when |
|-|-|
| `none`, or not set | There's no proxy. The header is ignored |
| `https`, `http` | There's one proxy, which clients reach by that protocol |
| `https,2` | There are that many proxies in a row |
| `https,1,public` | The nearest proxy connects from a public address. This needs the count |

It's only safe if each proxy adds the address that it saw to `x-forwarded-for`, the count is exact,
and no one else can reach the server's port. The header is believed from any peer on this machine or
at a private address, and with `public`, from any peer at all. Someone who gets to choose their
address can guess passwords faster, and can keep an operator out by using theirs. So never set it
without a proxy. It doesn't help against a stranger who is on the operator's own network.

## Memory

All the data is kept in memory, which `STET_MEMORY` limits. Writes get 507 once three quarters of
that is in use, and soon after, reads get 503. A full host is one whose namespaces, maps and
rejected proposals are all at their limits. This is enough for one full host beside ordinary ones:

    ulimit -n 4096
    STET_MEMORY=2G tmp/main

| What | At most about |
|-|-|
| A full host | 400 MB |
| Each open download of its tree, whoever is reading it | 160 MB |
| Each history that's being sent | 10 MB |
| Going through all of its maps, as for an allocation, which one request does at a time | 140 MB |
| Each connection that's waiting, or whose replies aren't read | 0.1 MB |

A download shows the tree as it was at its start, so until it ends, it holds each namespace that has
since been removed. A full host that replaces all of them during each of its four downloads takes
the server to about 1,000 MB. The worst case that was measured is about 1,450 MB, which adds four
unread histories, allocations, nearly 3,000 stalled connections and an auditor's download. For each
further full host, or slow download by an auditor, add what the table gives and a third more.

While its tree doesn't change, a full host with four downloads and four histories open stays within
750 MB. Repeated runs peaked at 642 to 717 MB, which the four downloads reach by themselves. But
1 GB isn't enough if the tree does change.

`ulimit -n 4096` holds the server to about 3,000 connections. Otherwise it takes up to eight for
each MB of `STET_MEMORY`, and a host that stalls them all can fill over half of the memory.

These figures leave out the kernel's buffers for sockets, so in a container, set its limit to half
as much again as `STET_MEMORY`. They also leave out about 500 bytes that are kept for a day for each
registration or removal that has an `idempotency-key`. Each of a host's keys may use 100,000 of
those in a day, and its next request with a new one gets 429.

## Data from older builds

The server opens the data that older builds saved. None of this section applies to data that began
with this build.

A stored map stays, even if it would be rejected today. It's still shown, it's accepted when it's
sent again, and children are judged against it.

A host that already has over 2,000 long maps keeps them, and gets no other until it has fewer than
2,000. The figures for memory leave out its extra ones.

Namespaces that were stored before isolation came aren't isolated. For a day after that upgrade, a
registration that repeats an earlier `idempotency-key` gets the reply that the older build gave,
which has no `isolated`. Going back to a build from before then may take a backup.

Older builds kept only a hash of a removed operator's name, which can't show its other spellings. So
`OPERATOR_NAME` can still add back someone whom an older build removed, if it changes the case of a
letter outside ASCII, or how a letter is encoded, as with a combining accent. To bar that name for
good, start the server once with such a spelling in both `OPERATOR_NAME` and `REMOVE_OPERATOR`, and
a password in `OPERATOR_PASSWORD`. That also removes someone who has already come back. If it
doesn't log "removed an operator", that spelling was used before, so try another.

## What's proved, and what's tested

What's proved has been shown by `stet prove` to hold for every input. What's only tested has been
tried on examples and generated cases, by `stet test --scripts`. The proofs assume that the
library's store works as it says, and that it names the caller correctly.

### Proved for every route
These hold whatever requests are sent, starting from an empty store.
- An accepted map has 1 to 340 lines, no start plus its length passes 2^32, and no two lines overlap
  on either side. So two ids in a namespace are never the same id in its parent, or the reverse.
- A new map is stored only if each outside range lies within one line of its parent's map, no range
  includes id 4294967295, and its text is under 4,096 bytes. That Linux asks no more isn't proved or
  tested.
- Every namespace but a root has a registered parent, and its maps use only ids that the parent's
  maps have. While it's registered, its parent and its accepted maps never change.
- While a namespace is isolated, its parent is the root or is isolated, and none of its outside ids
  is in a sibling's map of the same kind. So no namespace on that host has any of its uids or gids,
  except its ancestors and its descendants.
- A registered namespace's history only grows, and each entry has the time it was judged.
- No request takes a host past the limits on its namespaces, long maps and rejected proposals, or
  adds to the long maps of a host that's already past. Each long map is counted, and only against
  its own host. That each long rejected proposal is counted is only tested. These limit what a host
  stores, and the memory figures above aren't proved.

The store also checks these at each change, except for the rule on siblings.

### Proved for the functions that the routes call
These say nothing of a call that panics, and the routes' own code is only tested.

Proposals:
- A namespace's first map of a kind is accepted exactly when no reason for a rejection applies and
  its host has room. The lines that are stored are the ones that were judged.
- Once it has that map, a proposal is accepted exactly when it has the same lines, each once, in any
  order. Nothing is then changed or recorded, and the lines aren't judged again. So a stored map, such
  as a root's, is accepted again even if Linux wouldn't take it.
- A proposal gets `too_many_long_maps`, and changes nothing, exactly when it's a good new map of
  over ten lines and the host already has 2,000 or more.
- A rejection's `error` is the first in the table of errors that applies. Its `line` is the first at
  fault, and its `other_line`, `id` and `sibling` are as that table says.
- A rejected proposal is saved exactly when its namespace has fewer than 100 and its host has room.
  It's saved with its kind, its lines, its time and the reason that it was given.

Allocations:
- An allocation's numbers are refused exactly as its table says.
- A namespace with no maps gets the lowest free range, and is refused only if there's none. Both of
  its maps are then just that line, which would have been accepted as a proposal for each.
- A namespace that has a map is refused, unless both of its maps are one line that fits the request.
  It then gets that line again, with no new check that the range is free.
- A refusal or a repeat changes nothing.

Namespaces:
- A new host's root has every id, in both of its maps.
- A namespace is registered exactly when its parent is known, its name is free, the host has room
  and, if it's to be isolated, its parent is the root or is isolated. It starts with no maps and no
  history, and is isolated or not as was asked.
- Setting `isolated` succeeds exactly when its table says 200. The namespace then has that value,
  with the same parent, maps and history, and is returned as it's stored. A refusal or a repeat
  changes nothing. A proposal or an allocation never changes that value.
- A namespace is removed exactly when it's registered, isn't the root and has no children. Its maps
  and its whole history go with it.
- A request about one namespace leaves every other namespace, history and host as it was. An
  accepted proposal leaves its namespace's other map alone, and a rejected one changes no map.
  Adding a host changes no other host's tree.

Who sees what:
- Only a host's own keys get the right to change its tree. Those keys, auditors and operators get
  the right to read it, and nobody else does. Only auditors and operators may list the hosts.
- Reading a namespace, a tree or a history gives what's stored for it, with nothing left out and
  nothing from another host. The order is only tested.
- One host's tree and histories make no difference to the verdicts and refusals that another gets
  about its own. That leaves out timing, and the 507 or 503 that any host may get if the memory or
  disk is full.

### Only tested
- Each route reads its request, passes it to the right function and sends that answer. No request
  causes a panic.
- A refused registration, allocation, change of isolation or removal gets the right error.
- Each reply has the right status and JSON, also at the largest sizes, and a tree is compressed when
  that's asked for. Each rejection's message is tested word for word.
- No route's reply tells a host about another, or that it exists.
- Operators log in and out, and make and revoke keys, and each key is for the right host.
- Behind a proxy, with the settings above, an operator logs in while a stranger at another address
  guesses their password.
- A removed operator gets 401 from every route that needs a login, and stays removed under each
  spelling of their name.
- Verdicts, allocations, registrations, changes of isolation and removals outlast crashes, power
  losses and a bad disk, and racing requests agree.
- A caller gets four downloads of a tree at once, and four of a host's histories. It's only proved
  that each of those is read from the store under a limit.
- Others are still served while a host floods the server with bad maps, long maps or stalled
  downloads.
- A tree or a history that changes during a download is sent as it was at the start.
- Data from an older build opens, with the maps that would be rejected today.
- Only an operator adds a host. The store also checks that at each change.

The scripts in slow/ are run by hand, and not by `stet test`. They test the most memory that a host
takes, the time that a request takes among 50,000 siblings, and the limit on idempotency keys. They
also test that auditors and other hosts are served while a full host reads slowly or not at all, and
that others are served while it floods the server with allocations.
