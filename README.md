# Blackhole request server

When one of a network's customers is under attack, it can ask for all traffic to the attacked address to be dropped at the network's edge. That's called blackholing the address, and this server takes such requests from customers' scripts, as lines over TCP.

A customer may only ask for single addresses in its own blocks, and several of its systems may ask for the same one. The server tells a route announcer to announce the address at the first request, and to withdraw it after the last release. A request may be timed, so that it ends by itself unless it's renewed. Requests survive a restart. NOTES.md has the rules that must always hold, and the finer points that this page leaves out.

## From the first start to a release
In bash, from the top of this project, build the server, give it one customer, and start it:

    stet build
    mkdir -p tmp/example
    echo '{"acme": ["192.0.2.0/24", "2001:db8:a::/48"]}' > tmp/example/blocks.json
    echo 'acme 0 example-token-0123456789' > tmp/example/tokens
    tmp/main --listen 127.0.0.1:7000 --announcer 127.0.0.1:7001 \
      --blocks tmp/example/blocks.json --tokens tmp/example/tokens \
      --data tmp/example/data --new

Once it says that it's listening, play acme's detector `ids` in another shell. This signs in, requests an address, lists it and releases it:

    exec 3<>/dev/tcp/127.0.0.1/7000
    printf '%s\n' 'ACCOUNT acme ids example-token-0123456789' \
      'REQUEST 192.0.2.7' LIST 'RELEASE 192.0.2.7' >&3
    head -n 5 <&3

It prints these lines, with the time of your request:

    OK
    OK 1
    192.0.2.7 2027-01-07T09:30:00.123456Z ids
    END
    OK 0

The server's log goes to standard error. It warns that no announcer is listening, which doesn't hold up customers, and it has the two changes of route:

    info: announce address="192.0.2.7" requester="acme/ids" change=0
    info: withdraw address="192.0.2.7" requester="acme/ids" change=1

Stop the server with Ctrl-C, and leave out `--new` when you start it again.

## Operating it
- Each line of the tokens file has a customer, a `0` and a token. Make each token from 16 random bytes, since a shorter one can be guessed, or locked out by wrong tries from the same public address. It may be written as `sha256:` and its hash in hex. Both files are read at startup.
- Taking a block away releases the requests in it at the next start. Taking a token away leaves the customer's requests in place, though it can't then renew the timed ones.
- Nothing is encrypted, so keep customers and the announcer on a network that you trust, or behind a TLS tunnel.
- `--new` is for the very first start, so leave it out after that. Without it, a folder that's missing or has no saved state stops the start, since an empty server would withdraw every route. With it, a folder that has saved state does. Both exit with 2 and change nothing. The first start's log suggests `DATA_THERE=1`, which you don't need.
- `--grace seconds`, from 0 to 3600 and 60 by default, is how long customers have to renew after a start or a full disk. Any other value exits with 2 and changes nothing.
- Stop it with SIGTERM before you upgrade, since another build refuses the data that a crash leaves. An older build may be unable to read what a newer one saves, so copy the folder first if you may go back.

### Limits that an operator should know
- A data file that's cut short after a crash, as by a bad copy, doesn't stop the start. The server starts with what's left, and the routes of the requests that were lost are withdrawn.
- If the smaller of the two data files is missing, the server says that there's no saved state. Yet `--new` then brings the old requests back, so don't take that message to mean that the folder is empty.
- A start with a wrong blocks file releases the requests in the blocks that it leaves out, even if it then fails to listen. Putting the file right doesn't bring them back.
- SIGHUP kills the server, with no clean stop. It doesn't reload the tokens or the blocks.

## What customers send
| Line | Reply |
|-|-|
| `ACCOUNT customer system token`, first | `OK`. The *requester* is that system of that customer. A name has 1 to 63 letters, digits, `.`, `_` or `-` |
| `REQUEST address`, `RELEASE address` | `OK n` once it's saved, where n is how many requesters now hold the address |
| `REQUEST address FOR seconds` | The same, and the request ends that many seconds later. `seconds` is from 1 to 2592000 (30 days), in digits with no sign or leading zero |
| `TAKEOVER system` | `OK n` once it's saved, where n is how many requests that system of the same customer held. The sender now has them all |
| `LIST` | `address first-asked system,system,…` for each of the customer's addresses, in order, and then `END` |
| `LIST ENDS` | The same, with each system as `system=end`. The end is a time in the form of first-asked, or `never` |

A script may send many lines without waiting, and gets the replies in order. It may send 7 MB before it reads any, which is enough to request, renew or release its whole quota. A line that fails gets `ERR` and one of these words:

| Word | Meaning |
|-|-|
| `outside-blocks` | The address isn't in the customer's blocks |
| `not-held` | This requester has no request for the address |
| `bad-address` | It isn't a single IPv4 or IPv6 address |
| `bad-duration` | The word after `FOR` isn't such a number of seconds |
| `bad-system` | The word after `TAKEOVER` is the sender's own name, or can't be a name |
| `too-many` | The customer has 100,000 requests, or the address has 1,000 requesters |
| `try-later` | Nothing was done, as when the disk is full. In a list it takes the place of `END`. Before sign-in it means that there's no room, and closes the connection |
| `unconfirmed` | It may or may not have been saved. Send it again, as you would after no reply. If a release then gets `not-held`, take that as success |
| `sign-in-first`, `denied`, `bad-line` | The first line isn't an account line, the token isn't that customer's, or the line isn't a command. The connection is closed |

## Timed requests
A detector that might die during an attack should ask for 300 s, and renew every 60 s:

    while attack_goes_on; do
      echo 'REQUEST 192.0.2.7 FOR 300' >&3
      read -r reply <&3    # OK 1. If the connection has closed, sign in again.
      sleep 60
    done
    echo 'RELEASE 192.0.2.7' >&3
    read -r reply <&3

Either kind of `REQUEST`, from a requester that already holds the address, is a *renewal*. It replaces that requester's end with the new one, whether that's later, sooner or none, and changes nothing else. It succeeds at either quota and when memory is short, but it has to be saved, so a full disk puts it off.

Once its end has come, a request is released as if by its own requester. If that withdraws the address, the log's line ends with `reason="expired"`.

Time runs on while the server is down. But a timed request from before a start lasts until the later of its end and `--grace` seconds after the server begins listening, unless it's renewed or released. Every start gives that afresh. `LIST ENDS` shows the saved end, even if it has passed.

A full disk gives the same grace, once a renewal or an ending has failed to be saved. Nothing ends until saving works again, and every timed request from before that moment then lasts until the later of its end and `--grace` seconds after it, unless it's renewed or released. So a detector that renews more often than both its duration and the grace keeps its route. For one that renews every 60 s, as above, set `--grace` higher than the default. Each such spell gives the grace afresh, and the server may take up to 2 s to notice that it's over. Short memory and other refusals give none.

Ends go by the machine's clock. Setting it forward brings every end closer by that much, and requests whose ends it passes are ended at once, before their owners can renew. Setting it back makes them last that much longer. The grace is elapsed time, which the clock doesn't affect, so to set the clock far forward, stop the server first.

## Replacing a detector
To replace or rename the detector `ids`, stop it without releasing anything. Then sign in as the new one, and take over:

    exec 3<>/dev/tcp/127.0.0.1/7000
    printf '%s\n' 'ACCOUNT acme ids2 example-token-0123456789' 'TAKEOVER ids' 'LIST ENDS' >&3

That's answered with `OK`, then `OK n` for the n requests that `ids` held, and then the list, in which `ids2` has them all. No route is announced or withdrawn, and nothing is logged. It works at either quota, and happens whole or not at all.

- It isn't a renewal. Each request keeps its end, any grace and its place, so the new detector should start renewing the timed ones at once.
- If both systems hold an address, their two requests become one, in the earlier place. It lasts as long as either would have, and one release undoes it.
- If the old detector is still running, it stays connected, and its next renewal is a new request under its own name. Stop it, and send the `TAKEOVER` again.
- A system that holds nothing gives `OK 0`. So does a misspelled name, and so may a repeat after `ERR unconfirmed`, so check the list.
- On a full disk, or when memory is short, the reply is `ERR try-later` and nothing has changed.

## Connections
The server holds as many connections as its limits on open files and memory allow, such as 704 with 1,024 files. A customer's *share* is a quarter of them, rounded down, and at least one, so there it's 176. All of its systems' signed-in connections count.

When a customer that's at its share signs in again, one of its own silent connections is closed to make room. A connection is silent once nothing has passed either way for 5 s and no reply is owed. If none is, the sign-in gets `ERR try-later`. Closing a connection never releases a request.

A customer's lines wait their turn behind its own, so a busy customer slows its own replies. It doesn't hold up other customers' sign-ins, their requests' endings or the announcer.

Several customers together may still fill the server. If four keep their whole shares busy, a fifth gets `ERR try-later`. A flood of connections that have yet to sign in can fill it too.

## What the announcer is sent
The server connects to `--announcer`, and sends batches of lines. Each ends with `END`, and the announcer replies `OK` once it has applied the batch.

    FULL                    This batch has every route, so withdraw any that it leaves out.
    ANNOUNCE 192.0.2.7
    END
    WITHDRAW 192.0.2.7      Other batches have changes, in order.
    ANNOUNCE 192.0.2.9
    END
    END                     An empty batch is a heartbeat, after 5 s of quiet.

Every connection begins with a `FULL` batch, and an announcer that falls over 10,000 changes behind may get another. With no `OK` in 30 s the server reconnects, and the announcer should then drop the old connection. An announcer that needs longer must keep the whole batch, reply `OK`, and then apply it, in order. It should ignore a batch that has no `END`, and keep its routes while it's disconnected.

## What's proved, and what's only tested
Each point says what's proved, and then where the proof stops. The proofs cover calls that return. They say what a request, release or takeover does once it's carried out, and a full disk may put it off before that.

- **Customers keep to their own blocks.** Nobody holds an address outside them, and no address is open to two customers. A client only acts and lists as the customer that the check of its token names. A change of blocks keeps exactly the requests that are still inside them. The check of the token itself, reading the blocks file and its networks, and putting the blocks in force at a start are only tested.
- **The server keeps an address exactly as long as a requester holds it.** Each requester counts once, a release takes away only its own request, and a renewal changes only its end. The count in the answer is right, and a refusal changes nothing. A request inside the blocks is only refused if it's new, and either over a quota or short of memory. A holder can always release. Telling when memory is short, and freeing it, are only tested.
- **The routes follow the requests.** An announcer that applies its next update has exactly the addresses that are held. Each announcement and withdrawal is recorded once, with its requester, and kept until it's marked as logged. Sending each update in turn, heartbeats and writing the log are only tested.
- **No request ends early.** Its end is the clock's time plus the duration that was asked for, and it only ends by itself once that has come and no grace covers it. Its ending takes away no other request. It's only tested that timed requests do end in time, that a start or a full disk gives the grace, and that the right requests get it.
- **A takeover loses nothing.** The sender gets all of the named system's requests, none of them ends sooner, and no route or other request changes. That it's saved whole or not at all is only tested.
- **Lists are complete and private.** Each page of a list has the customer's next addresses in order, and skips none. A customer's counts, refusals and pages don't depend on what others hold or do, provided that its timed requests end at the same points. Others can still use up the disk, memory or connections, so that it gets `try-later` or `unconfirmed`. Joining the pages, and how soon replies come, are only tested.
- **No customer has more than its share of connections counted.** The share only keeps a sign-in out if that customer is at its share with no silent connection, and only one of its own silent ones is picked to make room. Noticing which are silent or have ended, and closing the one that's picked, are only tested. No proof covers what a full server does.
- **A saved copy of the state has all that a restart needs** to bring back the same blocks, requests, times, ends and quotas. Writing and reading it, keeping confirmed changes through a crash, and opening an earlier build's data are only tested. That saved blocks don't overlap, and that saved requests are inside them, is checked at each load.
- **The check of the data folder only passes if `--new` matches what it found.** Looking for saved state, and making that check before anything touches the folder, are only tested.

Everything else is only tested, such as reading lines and the clock, passing takeovers, endings and lists on to be carried out, wording replies, and keeping a busy customer from holding up the others.

## Running the checks
`stet prove --thorough` checks the proofs, and `stet test --thorough --scripts` runs the tests. Those in src/ compare the whole server with a model, have several clients act at once, and simulate crashes, power failures and a bad disk. The scripts in test/ try the built server at its quotas, with its memory full, under floods, and with a slow reader of its log.

The scripts in slow/ try longer floods, 3,000 connections, and millions of requests coming and going. They take about 12 minutes in all, and need 20,000 open files, so `stet test` leaves them out. To run one after `stet build`:

    stet build slow/endings.stet -o tmp/script
    (cd "$(mktemp -d)" && PROGRAM=$OLDPWD/tmp/main PORT=7100 $OLDPWD/tmp/script)
