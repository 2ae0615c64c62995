# Blackhole request server

A network's customers connect over TCP, and ask for single addresses in their own blocks to be dropped at the edge. The server counts each address's requesters, and tells a route announcer to announce it at the first request and to withdraw it after the last release. A request may be timed, so that it ends by itself unless it's renewed. The server's state survives a restart. NOTES.md has the rules.

## Running it
Build it with `stet build`, which writes tmp/main. Then, in bash:

    mkdir -p run
    echo '{"acme": ["192.0.2.0/24", "2001:db8:a::/48"]}' > run/blocks.json
    echo 'acme 0 example-token-0123456789' > run/tokens
    tmp/main --listen 127.0.0.1:7000 --announcer 127.0.0.1:7001 \
      --blocks run/blocks.json --tokens run/tokens --data run/data --new

And as a customer, in another shell:

    exec 3<>/dev/tcp/127.0.0.1/7000
    printf '%s\n' 'ACCOUNT acme ids example-token-0123456789' 'REQUEST 192.0.2.7' LIST >&3
    head -n 4 <&3

That prints `OK`, `OK 1`, a line such as `192.0.2.7 2027-01-07T09:30:00.123456Z ids`, and `END`. The server logs `info: announce address="192.0.2.7" requester="acme/ids" change=0` to standard error, and warns until an announcer is listening.

- Each line of the tokens file has a customer, a `0` and a token. Make each token from 16 random bytes, since a shorter one can be guessed, or locked out by wrong tries from the same public address. It may be written as `sha256:` and its hash in hex. Both files are read at startup.
- Taking a block away releases the requests in it at the next start. Taking a token away leaves the customer's requests in place, though it can't then renew the timed ones.
- Nothing is encrypted, so keep customers and the announcer on a network that you trust, or behind a TLS tunnel.
- `--new` is for the very first start, so leave it out after that. Without it, a folder that's missing or has no saved state stops the start, since an empty server would withdraw every route. With it, a folder that has saved state does. Both exit with 2 and change nothing. The first start's log suggests `DATA_THERE=1`, which you don't need.
- `--grace seconds`, from 0 to 3600 and 60 by default, is how long customers have to renew after a start or a full disk. Any other value exits with 2 and changes nothing.
- Stop it with SIGTERM before you upgrade, since another build refuses the data that a crash leaves. Requests that were saved before there were ends have none. A build from before then can't read what this one saves, so copy the folder first if you may go back.

### Limits that an operator should know
- A data file that's cut short after a crash, as by a bad copy, doesn't stop the start. The server starts with what's left, and the routes of the requests that were lost are withdrawn.
- If the smaller of the two data files is missing, the server says that there's no saved state. Yet `--new` then brings the old requests back, so don't take that message to mean that the folder is empty.
- A start with a wrong blocks file releases the requests in the blocks that it leaves out, even if it then fails to listen. Putting the file right doesn't bring them back.
- SIGHUP kills the server, with no clean stop. It doesn't reload the tokens or the blocks.

## What customers send
| Line | Reply |
|-|-|
| `ACCOUNT customer system token`, first | `OK`. The *requester* is that system of that customer. A name has 1 to 63 letters, digits, `.`, `_` or `-` |
| `REQUEST address`, `RELEASE address` | `OK n` once it's saved, where n is how many requesters now hold the address |
| `REQUEST address FOR seconds` | The same, and the request ends that many seconds later. `seconds` is from 1 to 2592000 (30 days), in digits with no sign or leading zero |
| `TAKEOVER system` | `OK n` once it's saved, where n is how many requests that system of the same customer held. The sender now has them all |
| `LIST` | `address first-asked system,system,…` for each of the customer's addresses, in order, and then `END` |
| `LIST ENDS` | The same, with each system as `system=end`. The end is a time in the form of first-asked, or `never` |

A script may send many lines without waiting, and gets the replies in order. It may send 7 MB before it reads any, which is enough to request, renew or release its whole quota. A line that fails gets `ERR` and one of these words:

| Word | Meaning |
|-|-|
| `outside-blocks` | The address isn't in the customer's blocks |
| `not-held` | This requester has no request for the address |
| `bad-address` | It isn't a single IPv4 or IPv6 address |
| `bad-duration` | The word after `FOR` isn't such a number of seconds |
| `bad-system` | The word after `TAKEOVER` is the sender's own name, or can't be a name |
| `too-many` | The customer has 100,000 requests, or the address has 1,000 requesters |
| `try-later` | Nothing was done, as when the disk is full. In a list it takes the place of `END`. Before sign-in it means that there's no room, and closes the connection |
| `unconfirmed` | It may or may not have been saved. Send it again, as you would after no reply. If a release then gets `not-held`, take that as success |
| `sign-in-first`, `denied`, `bad-line` | The first line isn't an account line, the token isn't that customer's, or the line isn't a command. The connection is closed |

## Timed requests
A detector that might die during an attack should ask for 300 s, and renew every 60 s:

    while attack_goes_on; do
      echo 'REQUEST 192.0.2.7 FOR 300' >&3
      read -r reply <&3    # OK 1. If the connection has closed, sign in again.
      sleep 60
    done
    echo 'RELEASE 192.0.2.7' >&3
    read -r reply <&3

Either kind of `REQUEST`, from a requester that already holds the address, is a *renewal*. It replaces that requester's end with the new one, whether that's later, sooner or none, and changes nothing else. It succeeds at either quota and when memory is short, but it has to be saved, so a full disk puts it off.

Once its end has come, a request is released as if by its own requester. If that withdraws the address, the log's line ends with `reason="expired"`.

Time runs on while the server is down. But a timed request from before a start lasts until the later of its end and `--grace` seconds after the server begins listening, unless it's renewed or released. Every start gives that afresh. `LIST ENDS` shows the saved end, even if it has passed.

A full disk gives the same grace, once a renewal or an ending has failed to be saved. Nothing ends until saving works again, and every timed request from before that moment then lasts until the later of its end and `--grace` seconds after it, unless it's renewed or released. So a detector that renews more often than both its duration and the grace keeps its route. For one that renews every 60 s, as above, set `--grace` higher than the default. Each such spell gives the grace afresh, and the server may take up to 2 s to notice that it's over. Short memory and other refusals give none.

Ends go by the machine's clock. Setting it forward brings every end closer by that much, and requests whose ends it passes are ended at once, before their owners can renew. Setting it back makes them last that much longer. The grace is elapsed time, which the clock doesn't affect, so to set the clock far forward, stop the server first.

## Replacing a detector
To replace or rename the detector `ids`, stop it without releasing anything. Then sign in as the new one, and take over:

    exec 3<>/dev/tcp/127.0.0.1/7000
    printf '%s\n' 'ACCOUNT acme ids2 example-token-0123456789' 'TAKEOVER ids' 'LIST ENDS' >&3

That's answered with `OK`, then `OK n` for the n requests that `ids` held, and then the list, in which `ids2` has them all. No route is announced or withdrawn, and nothing is logged. It works at either quota, and happens whole or not at all.

- It isn't a renewal. Each request keeps its end, any grace and its place, so the new detector should start renewing the timed ones at once.
- If both systems hold an address, their two requests become one, in the earlier place. It lasts as long as either would have, and one release undoes it.
- If the old detector is still running, it stays connected, and its next renewal is a new request under its own name. Stop it, and send the `TAKEOVER` again.
- A system that holds nothing gives `OK 0`. So does a misspelled name, and so may a repeat after `ERR unconfirmed`, so check the list.
- On a full disk, or when memory is short, the reply is `ERR try-later` and nothing has changed.

## Connections
The server holds as many connections as its limits on open files and memory allow, such as 704 with 1,024 files. A customer's *share* is a quarter of them, rounded down, and at least one, so there it's 176. All of its systems' signed-in connections count.

When a customer that's at its share signs in again, one of its own silent connections is closed to make room. A connection is silent once nothing has passed either way for 5 s and no reply is owed. If none is, the sign-in gets `ERR try-later`. Closing a connection never releases a request.

A customer's lines wait their turn behind its own, so a busy customer slows its own replies. It doesn't hold up other customers' sign-ins, their requests' endings or the announcer.

Several customers together may still fill the server. If four keep their whole shares busy, a fifth gets `ERR try-later`. A flood of connections that have yet to sign in can fill it too.

## What the announcer is sent
The server connects to `--announcer`, and sends batches of lines. Each ends with `END`, and the announcer replies `OK` once it has applied the batch.

    FULL                    This batch has every route, so withdraw any that it leaves out.
    ANNOUNCE 192.0.2.7
    END
    WITHDRAW 192.0.2.7      Other batches have changes, in order.
    ANNOUNCE 192.0.2.9
    END
    END                     An empty batch is a heartbeat, after 5 s of quiet.

Every connection begins with a `FULL` batch, and an announcer that falls over 10,000 changes behind may get another. With no `OK` in 30 s the server reconnects, and the announcer should then drop the old connection. An announcer that needs longer must keep the whole batch, reply `OK`, and then apply it, in order. It should ignore a batch that has no `END`, and keep its routes while it's disconnected.

## What's proved, and what's tested
These are proved, for every call that returns. Of the blocks (src/customers.stet):
- A customer may use exactly the addresses in the blocks that are listed for it, and no address is open to two customers. Reading the file, and turning a network into its first and last address, are only tested.

Of the server's *table* of requests (src/blackholes.stet, src/state.stet). These say what a command does once it reaches the table, and a full disk may put it off before that:
- Nobody holds an address outside their customer's blocks. A request or release for one is refused as `outside-blocks`, except that a request is put off first if memory is short.
- An address is in the table exactly when a requester holds it, and no requester is counted twice.
- A request inside the blocks succeeds unless it's new and either over a quota or short of memory, and a customer's quota counts just the requests that it holds. A release inside the blocks succeeds if the requester holds the address, and is otherwise refused as `not-held`.
- A request adds its requester last, and a release removes its own. Neither touches anyone else's request, and each is answered with the number of requesters that the address then has.
- A new address gets the time in the request that announced it, and keeps that until it's withdrawn.
- A repeated request replaces its own requester's end, and changes no other request, count, order or time. Anything that's refused changes nothing.
- A takeover gives the sender all of the named system's requests, each with its end, grace and place, and is answered with how many there were. If both hold an address, their two requests become one in the earlier place, which lasts as long as either would have.
- A takeover changes no other request, no route and no address's time, and adds nothing to the log. That it's saved whole or not at all is only tested.
- A request only ends by itself once it's *due*, which means that its end has come and the grace doesn't cover it. Ending it takes away no other request, and one with no end never ends.
- The server searches for due requests in steps, and a step misses none in the addresses that it covers. It isn't proved that a search starts in time or ever finishes, so it isn't proved that every timed request ends.
- A change of blocks keeps exactly the requests that are still inside their customer's blocks, with their order, times and ends. An address's new owner gets none of the old one's requests.
- The log and the announcer are fed from a saved *journal*. It gains one announcement or withdrawal, with its requester, each time that an address enters or leaves the table, and nothing else. A withdrawal is marked as expired exactly when a request's ending caused it. The journal keeps each change until it's marked as logged.
- A page of a list has the customer's next addresses in order, skips none, and names no other customer's system. It only ends the list if there are no more. Joining the pages is only tested.

Of runs of commands (src/proofs/):
- An announcer that applies its next update has exactly the table's routes, whatever commands have run since its last. No update announces a route twice, or withdraws one that's missing. Asking for each update from where the last one ended, and sending it, are only tested.
- A snapshot's rows bring back the same blocks, requests, times, ends, quotas and journal. Saving and reading the rows is only tested.
- A customer gets the same counts, refusals and pages whatever other customers hold or do, provided that its timed requests end at the same points. How soon those endings and its replies come is only tested. Other customers can use up the disk, memory or connections, so that it gets `try-later` or `unconfirmed`.

Of the shares (src/shares.stet):
- The share is a quarter of the number that the listener says it can hold, rounded down, and at least one. No customer has more connections counted than that.
- The share keeps a sign-in out exactly when that customer is at its share and has no silent connection. A connection is only picked to make room at the share, and it's one of that customer's own that has waited for input for 5 s. A full server may also turn away or drop anyone, which no proof covers.
- Noting when a connection is waiting and what it's owed, closing the one that's picked, taking one that has ended off the count, and leaving room when clients are turned away are only tested.

Of the grace (src/runs.stet, src/expiry.stet):
- Once a grace has begun, a request that's marked as from before it is due at the later of its end and the grace's, and any other at its end.
- Once a failure to save has been noted, no request is due until the next grace begins. Noting just the right failures, and beginning that grace when saving works again, are only tested.

Of a start (src/data_folder.stet):
- The check of the data folder only passes if it found saved state and there's no `--new`, or found none and there is. Looking for that state, and making the check before anything else touches the folder, are only tested.

Of a connection (src/talk.stet):
- A client is only let in as the customer that the token check names. Its requests, releases, takeovers and lists are made as that customer. The token check itself, and gathering the lines of a burst, are only tested.
- A request's end is the clock's time plus the duration that was asked for, or none if none was. While the check of memory says that it's short, a request can only renew.
- A client only uses the share of the customer that it has signed in as, and can't request, release, take over or list until it's been counted.

The rest is only tested:
- Parsing lines, passing takeovers and lists on to the table, and writing replies and the log.
- Reading the clock, and marking which requests are from before a grace and so get it.
- Making lines and takeovers wait their turn, and sending heartbeats on time.
- Checking that there's memory for a takeover, and freeing that of requests that have gone.
- Keeping confirmed changes through a crash, reading data from earlier builds, and putting the blocks in force at startup.

The whole server is compared with a model through takeovers, endings, changes of blocks and restarts, and with a second server that another customer isn't using. Simulations check that concurrent clients match one sequential order, and that confirmed changes, including last-moment renewals and takeovers, survive crashes, power failures and a bad disk. test/run.stet runs the built server at its quotas, test/ends.stet as a whole quota ends and with its memory full, test/takeovers.stet as a whole quota changes hands, test/log.stet with a slow reader of its log, test/shares.stet with a customer that tries to take every connection, and test/floods.stet with one that keeps sending each kind of line.

The scripts in slow/ try longer floods, 3,000 connections, and millions of requests coming and going. They take about six minutes in all, and need 20,000 open files, so `stet test` leaves them out. To run one after `stet build`:

    stet build slow/endings.stet -o tmp/script
    (cd "$(mktemp -d)" && PROGRAM=$OLDPWD/tmp/main PORT=7100 $OLDPWD/tmp/script)

Two things are checked at run time, whenever saved data is loaded: that no two customers' blocks overlap, and that a snapshot's requests are inside its blocks.

Measured once by hand, ten customers made a million requests in about 6 s, in 240 MB of memory, and a restart with them took under 1 s. Ending them all took about 5 s. Taking over one customer's 100,000 took about 40 ms, for which other customers wait. Room for an end adds about 32 bytes to every request, timed or not, which is up to a quarter more than before.
