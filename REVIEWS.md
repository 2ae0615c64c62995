# Reviews

## 2027-01-07, of b2bd3f9
I ran the built server with a real announcer, and found two bugs, both in when timed requests end. I found none in takeovers.

### Bugs
Both were seen on 4 cores with a limit of 1,024 open files, so a customer's share was 176 connections. acme kept within its share, and read all its replies.

**1. One customer can stop another's timed requests from ending, for as long as it likes.**
- Input: acme has 2001:db8:a::/48, and bolt has 198.51.100.0/24. acme opens 16 connections. Each sends 256 lines of `REQUEST address FOR 1`, reads the replies, and repeats. The addresses are always new and ascending, from one counter, as from a detector that follows a scan of its block. acme goes on through `ERR too-many`, for 40 s. After 6 s, bolt sends `REQUEST 198.51.100.1 FOR 2` and gets `OK 1`, and then lists four times a second.
- Right answer: bolt's request is gone within 2 s of its end, or 10 s if acme's count as ending with it. NOTES.md gives those times, and rule 11 says that every timed request does end.
- What it did: bolt's address stayed listed until acme stopped, 33 s after its end, in both of two runs. With 8 connections for 150 s, it was **143 s** late. With 64 connections and `FOR 5` it was 29 s late, again until acme stopped. Each `LIST` was answered within 0.1 s meanwhile. So bolt's address stays blackholed after the time that bolt asked for.
- For comparison, it ended within 1.1 s if the 16 connections' addresses were descending, or if there were only 4 connections.

**2. Requests end much later than promised while another customer is busy renewing.**
- Input: acme has 10.0.0.0/12, c1 has 10.16.0.0/12, and bolt has 198.51.100.0/24. c1 renews its whole quota `FOR 5`, and bolt requests three addresses `FOR 6`, `FOR 11` and `FOR 16`. Then acme, on 176 connections, keeps renewing the same 1,000 addresses `FOR 600`, sending 1,000 lines at a time on each.
- Right answer: by NOTES.md, c1's requests end within 10 s of their ends, and bolt's within 10 s at most.
- What it did: the announcer got c1's last withdrawal 28 s late, and bolt's 27, 22 and 17 s late. Unlike in bug 1, they did end while acme went on. With 30 connections, all were within 10 s.
- It also happens when no other request is ending. With 20,000 open files and acme on 3,000 connections, bolt's three were 3.0, 4.5 and 3.5 s late, where NOTES.md allows 2 s.

### For the owner to decide
I saw each of these. README.md or NOTES.md allows them, but they could hurt someone.
- **A data file that's cut short after a crash loses confirmed requests, and the server still starts.** I made 30 requests, killed the server, and cut the larger file to half of its records, as a bad copy might. It started with 13, and its `FULL` batch withdrew the other 17. The log only said that 45 bytes were being removed. After a clean stop, every such cut stopped the start.
- **If the smaller data file is missing, the server says that there's no saved state, and suggests `--new`.** All 30 requests were in the other file, and `--new` then started with them. So an operator may throw away good data, or get old routes from a start that was meant to be empty.
- **A takeover can make a timed request permanent.** `old` held an address with no end, and `new` held it `FOR 2`. After `TAKEOVER old` the list had `new=never`. This is the open question in NOTES.md.
- **Strangers can close customers' idle connections.** After 900 connections that sent nothing, bolt's signed-in connection was closed, and its next renewal got no reply. It could sign in again.
- **Four customers can keep a fifth out,** with 176 busy connections each.
- **A few customers can use up everyone's memory.** With 64 MB, about 249,000 requests filled it. Other customers' first requests then got `ERR try-later`, and so did every takeover, even one with nothing to take.
- **Leaving a customer out of the blocks file withdraws its routes at the next start,** with no warning. The log's line looks like the customer's own release.

### What else I tried, and found right
- The edges of addresses, durations, names and line lengths, odd spaces and bytes, a last line with no end, strangers, and another customer's token.
- About 4,500 random requests, releases, takeovers, kills and restarts against a model of my own, in real time and with a grace, comparing replies, lists and the announcer's routes.
- Thirty kills during a takeover of 100,000. Each was whole or not done, every confirmed one was kept, and no route was withdrawn.
- Takeovers on addresses with 1,000 requesters, and filling, emptying, taking over and restarting in 64 and 128 MB.
- A data folder that was removed, moved, replaced or overwritten while in use, reached through a link, or opened by a second server.
- Floods of lists, takeovers and bad lines from one customer, and a log that wasn't read for 400,000 changes.
- A customer with a million separate blocks. That works, though listing its 100,000 requests took 7 s.

I didn't try a really full disk, a power failure or setting the clock.

## 2027-01-07, a second review, of 396d118
The code is the same as above, so those two bugs are still open. I looked where that review didn't: at an announcer that fails, at a disk that's full or failing, at the two settings files, and at memory over time. I found two more bugs.

### Bugs
Both were seen on 4 cores with a limit of 1,024 open files. acme has 10.0.0.0/12, and bolt has 198.51.100.0/24. acme kept within its share and its quota, and read all its replies.

**3. While one customer is busy renewing, the heartbeats stop, and an announcer that restarts is left with no routes.**
- Input: bolt requests 198.51.100.1, and acme requests 1,000 addresses `FOR 600`. On each of 16 connections, acme then sends those same 1,000 lines, reads the replies, and repeats, so no route changes. After 16 s, kill the announcer, and at once start a new one, with no routes, on the same port.
- Right answer: README.md promises a heartbeat after 5 s of quiet. So the server should find within about 5 s that the announcer has gone, warn, and send the new one a `FULL` batch. SPEC.md has a route announced whenever a requester holds the address.
- What it did: it sent no heartbeat in the 16 s. In four runs, the announcer then got its routes back after **28, 44, 70 and 95 s**, and in the first two only once acme had stopped. Until then it had none of any customer's. In the 44 s run I checked 40 s in: bolt's repeated request got `OK 1`, `LIST` showed it, and the log had no warning, its last line being "the announcer has every route".
- With 8 connections, heartbeats were up to 22 s apart. With 16 that sent only requests outside acme's blocks, they were up to 14 s apart. With one or two connections, or with 170 that sent a line at a time, they were on time, and the routes were back within 5 s.

**4. Requests that have gone still take up memory, so one customer that's far below its quota can get everyone's new requests refused.**
- Input: start with `STET_MEMORY=256M`. acme's `noc` requests 700 new addresses with no end. Each of 100 other systems of acme requests the same 700 `FOR 2`. Wait 3.5 s for those to end, and repeat with the next 700. After each round, bolt requests and releases 198.51.100.1.
- Right answer: bolt gets `OK 1`. NOTES.md allows `ERR try-later` when memory is short, but the server holds almost nothing here. By README.md a million requests take 240 MB, and a whole quota that `noc` requested alone took 26 MB.
- What it did: after 92 s, bolt got `ERR try-later`. The server was using 177 MB for 17,500 requests, and `LIST` named only `noc`. After 70 s more with no traffic, bolt was still refused. A restart with the same requests used 9 MB, and bolt got `OK 1`.
- It's quicker with 999 systems that request and then release 90 addresses at a time. After 22 s, **2,160 requests** filled the 256 MB, and bolt's requests and takeovers were still refused 80 s later. With 2 GB, bolt was first refused after 165 s, at 17,430 requests.

### For the owner to decide
- **A full disk can cost a detector its blackhole, though it never stops renewing.** bolt held an address `FOR 3`, the disk was full for 5 to 6 s, and bolt retried its renewal every second. In six tries out of six, the route was withdrawn once there was room, and announced again at bolt's next retry. A detector that renews every 60 s, as in README.md, could be uncovered for that long. There's a grace after a start, but none after a full disk.
- **A start that fails can still delete requests.** I left bolt out of the blocks file, and started while the port was taken. It exited with 1 and logged no withdrawal. I put the file right, and the next start withdrew bolt's route.
- **When memory is full, a flood can get connections closed partway through their replies.** With 64 MB filled, two customers sent releases on 32 connections each. In three runs of six, one or two of those connections were closed. NOTES.md says that releases go on. A third customer's renewals and lists were all answered.
- **SIGHUP kills the server at once,** with no clean stop. An operator might send it to reload the tokens. Nothing that was confirmed was lost.

### What else I tried, and found right
- 36 stops by SIGTERM, SIGINT, SIGHUP or SIGKILL while 12 connections made 47 million requests and releases. Before most of them, writes or syncs failed, or the announcer was slow. Each time, the list agreed with the replies that had been given, and the announcer's routes with the list.
- A full disk with a million requests, with memory full too, and during a shutdown. Lists went on, nothing was withdrawn, and changes worked again once there was room.
- Announcers that never reply, never read, or reply with an error, half a line, a very long line or CR LF.
- Blocks files with a customer listed twice, nulls, two documents, a byte order mark, and mapped or very wide networks. Tokens files with a shared token, two for one customer, hashes and odd characters. A token's hash doesn't sign in.
- A line that's left unfinished for 500 s or sent a byte every 4 s, and silences of 590 and 610 s.
- A whole share of connections that each send 5 MB and read nothing, in 256 MB and 1 GB. Other customers weren't affected.
- Renewing, ending, sending `FULL` batches and restarting after a kill, all with memory full.
- Restarting, ending requests and taking blocks away with 300 addresses that had 1,000 requesters each.

I filled the disk by limiting the size of files and by making system calls fail, so a really full one is still untried. So are a power failure and setting the clock.
