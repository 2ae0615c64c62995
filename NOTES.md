# Notes

## Open questions
- Should rule 14 cover connections that have yet to sign in? They can't be told from a stranger's, or from another customer's behind the same tunnel. So for now, anyone who opens more at once than the whole server holds can still get a sign-in refused.

## Rules that must always hold
1. Nobody can blackhole or release an address outside their own blocks. Trying is refused, and changes nothing.
2. An address is dropped exactly when at least one requester holds it, so it's withdrawn only after the last one releases it.
3. A release from a requester that doesn't hold the address changes nothing.
4. Asking twice counts once, so one release always undoes it.
5. A request, renewal, release or takeover that was confirmed survives a restart, a crash or a power failure.
6. Nobody sees or changes a customer's requests without that customer's token.
7. No customer ever has more than its share of connections, so one customer alone can't keep another from signing in.
8. The server never starts empty unless it's given `--new`, and a start that it refuses tells the announcer nothing.
9. A request never ends by itself before the end that it was last given, and one with no end never does. That holds through a crash, and for a renewal that's confirmed at the last moment.
10. One request's ending takes away no other, so an address stays dropped while anyone else holds it.
11. While the server runs and can save, every timed request that isn't renewed does end.
12. A takeover never announces or withdraws a route.
13. A takeover happens whole or not at all, even through a crash.
14. Nothing that one customer sends stops the announcer from being kept up to date, timed requests from ending, or another customer from signing in.
15. Requests that have gone never keep a new one out.
16. A detector that keeps renewing, more often than both its duration and the grace, doesn't lose its route to a full disk.

## Other rules
- A requester is one of a customer's systems, by the name that it gives in its account line. A customer's systems share its token, so one of them can sign in under another's name, or take over its requests, without its consent.
- A takeover only ever means a system of the sender's own customer. It isn't a renewal: a request that changes hands keeps its end, any grace and its place, and its address keeps its time.
- If both systems in a takeover hold an address, their two requests become one, with the later end, or none if either has none, any grace that either has, and the earlier of their places. It counts in `OK n`, and makes room for one more request in the quota.
- A takeover isn't logged. A later withdrawal names the new requester, and an announcement that's still waiting to be logged names the old one.
- A takeover works at either quota. On a full disk it gets `ERR try-later`, even if there's nothing to take, and so it does if memory is short, or would be with 128 more bytes for each of the customer's requests. `bad-system` is checked first.
- Takeovers are carried out one at a time, and customers take turns, so one customer's flood of them mostly delays its own.
- A customer has about 1,200 lines of requests or lists under way at once, and its others wait behind those. So its flood delays its own replies, and a renewal only counts from when its turn comes.
- Heartbeats don't depend on what customers send, so an announcer that restarts at once has its `FULL` batch within 10 s.
- The announcer is sent the lines that README.md gives, and has 30 s to confirm each batch. A customer's `OK` means that the change is saved, and doesn't wait for the announcer.
- Taking a block away releases the requests in it, when the server starts with the new blocks. So a block that's left out by mistake loses its blackholes too.
- Blocks that overlap between customers stop the start, since one customer could otherwise cut off another.
- `::ffff:192.0.2.1` is the same address as `192.0.2.1`, and an IPv6 block such as `::/0` has no IPv4 address in it.
- Names and commands are case-sensitive. Lines end in LF or CR LF and have at most 1,024 bytes, and a blank one isn't a command.
- Taking away a customer's token leaves its requests in place, though it can't then renew the timed ones.
- A request ends within 2 s of its end, or within 10 s where many thousands, up to a whole quota, end together, whatever another customer sends. Until that's saved it's still held, and can be renewed or released, so on a full disk it stays.
- `bad-address` is checked before `bad-duration`, and the other refusals after. A line that isn't UTF-8 is `bad-line`, wherever the bad bytes are.
- The grace is elapsed time, so setting the clock doesn't shorten or lengthen it. It doesn't delay a `RELEASE`, or the releases when a block is taken away.
- A failed renewal or ending gives the grace to every customer. A new request, a release or a takeover that a full disk puts off gives none. A disk that's failing so badly that the server can't tell what was put off, as with `ERR unconfirmed`, does give it.
- If an address's last requests end together, the log may name any of their requesters.
- An address's time is that of the request that announced it, even after that requester has left. It starts again once the address has been withdrawn.
- A release of an address that isn't held gets `ERR not-held`, so a script that repeats an unconfirmed release should take that as success.
- A script has to stay connected until it has its replies. If it hangs up sooner, its later lines may never be carried out, and its connection counts toward the share until the next of them has had its turn.
- A list of over 500 requests is read in pages. Each line was true when it was read, and an address that's held throughout is listed once. So a list that's read during a takeover may have both names.
- Of a customer's silent connections, a new one replaces the one that signed in first. Part of a line ends a silence, but one that's left unfinished for 5 s is silent, and is never carried out if the connection is replaced.
- A reply is owed until the client's machine has acknowledged it, or has taken none of it for 60 s. So a connection that dies with a reply on its way can be replaced after 60 s, and any other dead one after 5 s.
- A client that's turned away has up to 8 s to finish sending. If more than a share's worth are turned away in 8 s, the rest are closed right after their reply, and one that's still sending may miss it.
- A client has 10 s to begin signing in, and may then be silent for 10 minutes. When the server is full, any customer's idle client may be dropped sooner, to make room for a new one that has yet to show its token.
- A route change is logged when it's saved, whether or not the announcer is connected. A crash may repeat a line, with the same `change` number, and so may a shutdown while the log's reader or the disk is stuck.
- When the log isn't read, it gives way and customers go on, so it isn't a complete audit trail. It waits for a slow reader, but lines are skipped, with one that says how many, once 200,000 more changes have piled up, or fewer with under 1.6 GB of memory. A line that can't be written at all, as on a full disk, is lost.
- When memory is short, every customer's requests get `ERR try-later`, whoever used it up, unless they're renewals. Releases, lists and endings go on. Only what's held now takes memory, apart from up to 20,000 recent route changes and those that are waiting to be logged.
- A shutdown withdraws nothing, and requests stop ending once it has begun, since nobody can connect to renew them. What the announcer missed is sent at the next start.
- Other files in the data folder, such as `lost+found`, aren't saved state, and nor are the server's own two if they've been emptied or one has been removed. Damage that the engine detects stops the start, with or without `--new`.
- A start with `--new` saves its empty state before it listens. If it then fails, as when the port is taken, the next start has to be without `--new`.
- The server won't start if the blocks have changed and it can't save that.
- Each request that a change of blocks takes away needs memory until it's logged. Taking nearly all of them at once needs about 60% more than they used.
- The announcer isn't connected to until the server is listening, so a start that fails tells it nothing.
