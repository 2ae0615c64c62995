# Reviews

## 2027-01-07, of b2bd3f9
I ran the built server with a real announcer, and found two bugs, both in when timed requests end. I found none in takeovers.

### Bugs
Both were seen on 4 cores with a limit of 1,024 open files, so a customer's share was 176 connections. acme kept within its share, and read all its replies.

**1. One customer can stop another's timed requests from ending, for as long as it likes.**
- Input: acme has 2001:db8:a::/48, and bolt has 198.51.100.0/24. acme opens 16 connections. Each sends 256 lines of `REQUEST address FOR 1`, reads the replies, and repeats. The addresses are always new and ascending, from one counter, as from a detector that follows a scan of its block. acme goes on through `ERR too-many`, for 40 s. After 6 s, bolt sends `REQUEST 198.51.100.1 FOR 2` and gets `OK 1`, and then lists four times a second.
- Right answer: bolt's request is gone within 2 s of its end, or 10 s if acme's count as ending with it. NOTES.md gives those times, and rule 11 says that every timed request does end.
- What it did: bolt's address stayed listed until acme stopped, 33 s after its end, in both of two runs. With 8 connections for 150 s, it was **143 s** late. With 64 connections and `FOR 5` it was 29 s late, again until acme stopped. Each `LIST` was answered within 0.1 s meanwhile. So bolt's address stays blackholed after the time that bolt asked for.
- For comparison, it ended within 1.1 s if the 16 connections' addresses were descending, or if there were only 4 connections.

**2. Requests end much later than promised while another customer is busy renewing.**
- Input: acme has 10.0.0.0/12, c1 has 10.16.0.0/12, and bolt has 198.51.100.0/24. c1 renews its whole quota `FOR 5`, and bolt requests three addresses `FOR 6`, `FOR 11` and `FOR 16`. Then acme, on 176 connections, keeps renewing the same 1,000 addresses `FOR 600`, sending 1,000 lines at a time on each.
- Right answer: by NOTES.md, c1's requests end within 10 s of their ends, and bolt's within 10 s at most.
- What it did: the announcer got c1's last withdrawal 28 s late, and bolt's 27, 22 and 17 s late. Unlike in bug 1, they did end while acme went on. With 30 connections, all were within 10 s.
- It also happens when no other request is ending. With 20,000 open files and acme on 3,000 connections, bolt's three were 3.0, 4.5 and 3.5 s late, where NOTES.md allows 2 s.

### For the owner to decide
I saw each of these. README.md or NOTES.md allows them, but they could hurt someone.
- **A data file that's cut short after a crash loses confirmed requests, and the server still starts.** I made 30 requests, killed the server, and cut the larger file to half of its records, as a bad copy might. It started with 13, and its `FULL` batch withdrew the other 17. The log only said that 45 bytes were being removed. After a clean stop, every such cut stopped the start.
- **If the smaller data file is missing, the server says that there's no saved state, and suggests `--new`.** All 30 requests were in the other file, and `--new` then started with them. So an operator may throw away good data, or get old routes from a start that was meant to be empty.
- **A takeover can make a timed request permanent.** `old` held an address with no end, and `new` held it `FOR 2`. After `TAKEOVER old` the list had `new=never`. This is the open question in NOTES.md.
- **Strangers can close customers' idle connections.** After 900 connections that sent nothing, bolt's signed-in connection was closed, and its next renewal got no reply. It could sign in again.
- **Four customers can keep a fifth out,** with 176 busy connections each.
- **A few customers can use up everyone's memory.** With 64 MB, about 249,000 requests filled it. Other customers' first requests then got `ERR try-later`, and so did every takeover, even one with nothing to take.
- **Leaving a customer out of the blocks file withdraws its routes at the next start,** with no warning. The log's line looks like the customer's own release.

### What else I tried, and found right
- The edges of addresses, durations, names and line lengths, odd spaces and bytes, a last line with no end, strangers, and another customer's token.
- About 4,500 random requests, releases, takeovers, kills and restarts against a model of my own, in real time and with a grace, comparing replies, lists and the announcer's routes.
- Thirty kills during a takeover of 100,000. Each was whole or not done, every confirmed one was kept, and no route was withdrawn.
- Takeovers on addresses with 1,000 requesters, and filling, emptying, taking over and restarting in 64 and 128 MB.
- A data folder that was removed, moved, replaced or overwritten while in use, reached through a link, or opened by a second server.
- Floods of lists, takeovers and bad lines from one customer, and a log that wasn't read for 400,000 changes.
- A customer with a million separate blocks. That works, though listing its 100,000 requests took 7 s.

I didn't try a really full disk, a power failure or setting the clock.
