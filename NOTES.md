# Notes

## Rules that must always hold
1. Nobody can blackhole or release an address outside their own blocks. Trying is refused, and changes nothing.
2. An address is dropped exactly when at least one requester holds it, so it's withdrawn only after the last one releases it.
3. A release from a requester that doesn't hold the address changes nothing.
4. Asking twice counts once, so one release always undoes it.
5. A request, renewal, release or takeover that was confirmed survives a restart, a crash or a power failure.
6. Nobody sees or changes a customer's requests without that customer's token.
7. No customer ever has more than its share of connections, so one customer's signed-in connections can't keep another from signing in. This doesn't cover a flood of connections that have yet to sign in.
8. The server never starts empty unless it's given `--new`, and a start that it refuses tells the announcer nothing.
9. A request never ends by itself before the end that it was last given, and one with no end never does. That holds through a crash, and for a renewal that's confirmed at the last moment.
10. One request's ending takes away no other, so an address stays dropped while anyone else holds it.
11. While the server runs and can save, every timed request that isn't renewed does end.
12. A takeover never announces or withdraws a route.
13. A takeover happens whole or not at all, even through a crash.
14. Nothing that one customer sends stops the announcer from being kept up to date, timed requests from ending, or another customer from signing in. This doesn't cover a flood of connections that have yet to sign in, since those can't be told from anyone else's.
15. Requests that have gone never keep a new one out.
16. A detector that keeps renewing, more often than both its duration and the grace, doesn't lose its route to a full disk.

## Other rules
### Customers and their lines
- A customer's systems share its token, so one of them can sign in under another's name, or take over its requests, without its consent.
- Names and commands are case-sensitive. Lines end in LF or CR LF and have at most 1,024 bytes. Tabs and spaces may come before, between and after words. A line that's blank is `bad-line`, and so is one that isn't UTF-8, wherever the bad bytes are.
- `bad-address` is checked before `bad-duration`. Those and `bad-system` come before any other refusal.
- `::ffff:192.0.2.1` is the same address as `192.0.2.1`, and an IPv6 block such as `::/0` has no IPv4 address in it.
- An address's time is that of the request that announced it, even after that requester has left or been taken over. It starts again once the address has been withdrawn.
- A list of over 500 requests is read in pages. Each line was true when it was read, and an address that's held throughout is listed once. So a list that's read during a takeover may have both names.
- A customer has about 1,200 lines of requests or lists under way at once, and a renewal only counts from when its turn comes. Takeovers are carried out one at a time, and customers take turns at them.
- When memory is short, every customer's requests get `ERR try-later`, whoever used it up, unless they're renewals. Releases, lists and endings go on. Only what's held now takes memory, apart from up to 20,000 recent route changes and those that are waiting to be logged.

### Endings and the grace
- A request ends within 2 s of its end, or within 10 s where many thousands, up to a whole quota, end together, whatever another customer sends. Until that's saved it's still held, and can be renewed or released.
- A renewal or an ending that fails to be saved gives the grace to every customer, and so does a disk that's failing so badly that the server can't tell what was put off, as with `ERR unconfirmed`. A new request, a release or a takeover that a full disk puts off gives none. No grace delays the releases when a block is taken away.

### Takeovers
- An address that both systems hold counts in `OK n`, and joining its two requests makes room for one more in the quota.
- A full disk or short memory puts a takeover off even if there's nothing to take. Memory counts as short if it would be with 128 more bytes for each of the customer's requests.

### Connections
- A client has 10 s to begin signing in, and may then be silent for 10 minutes. When the server is full, any customer's idle client may be dropped sooner, to make room for a new one that has yet to show its token.
- A script has to stay connected until it has its replies. If it hangs up sooner, its later lines may never be carried out, and its connection counts toward the share until the next of them has had its turn.
- Of a customer's silent connections, a new one replaces the one that signed in first. Part of a line ends a silence, but one that's left unfinished for 5 s is silent, and is never carried out if the connection is replaced.
- A reply is owed until the client's machine has acknowledged it, or has taken none of it for 60 s. So a connection that dies with a reply on its way can be replaced after 60 s, and any other dead one after 5 s.
- A client that's turned away has up to 8 s to finish sending. If more than a share's worth are turned away in 8 s, the rest are closed right after their reply, and one that's still sending may miss it.

### The announcer and the log
- A customer's `OK` doesn't wait for the announcer. An announcer that restarts at once has its `FULL` batch within 10 s, whatever customers send.
- A route change is logged when it's saved, whether or not the announcer is connected. The line names the requester at the time of the change, whatever takeovers come before or after. If an address's last requests end together, it may name any of their requesters.
- The log isn't a complete audit trail. A crash may repeat a line, with the same `change` number, and so may a shutdown while the log's reader or the disk is stuck. The log waits for a slow reader while customers go on, but lines are skipped, with one that says how many, once 200,000 more changes have piled up, or fewer with under 1.6 GB of memory. A line that can't be written at all, as on a full disk, is lost.

### Starts and stops
- Blocks that overlap between customers stop the start, since one customer could otherwise cut off another. So does a change of blocks that can't be saved.
- Each request that a change of blocks takes away needs memory until it's logged. Taking nearly all of them at once needs about 60% more than they used.
- Other files in the data folder, such as `lost+found`, aren't saved state, and nor are the server's own two if they've been emptied or one has been removed. Damage that the server detects stops the start, with or without `--new`.
- A start with `--new` saves its empty state before it listens. If it then fails, as when the port is taken, the next start has to be without `--new`.
- The announcer isn't connected to until the server is listening, so a start that fails tells it nothing.
- A shutdown withdraws nothing, and requests stop ending once it has begun, since nobody can connect to renew them. What the announcer missed is sent at the next start.
