# Blackhole request server

A network's customers connect over TCP, and ask for single addresses in their own blocks to be dropped at the edge. The server counts each address's requesters, and tells a route announcer to announce it at the first request and to withdraw it after the last release. Its state survives a restart. NOTES.md has the rules and the open questions.

## Running it
Build it with `stet build`, which writes tmp/main. Then, in bash:

    mkdir -p run
    echo '{"acme": ["192.0.2.0/24", "2001:db8:a::/48"]}' > run/blocks.json
    echo 'acme 0 example-token-0123456789' > run/tokens
    tmp/main --listen 127.0.0.1:7000 --announcer 127.0.0.1:7001 \
      --blocks run/blocks.json --tokens run/tokens --data run/data

And as a customer, in another shell:

    exec 3<>/dev/tcp/127.0.0.1/7000
    printf '%s\n' 'ACCOUNT acme ids example-token-0123456789' 'REQUEST 192.0.2.7' LIST >&3
    head -n 4 <&3

That prints `OK`, `OK 1`, a line such as `192.0.2.7 2027-01-07T09:30:00.123456Z ids`, and `END`. The server logs `info: announce address="192.0.2.7" requester="acme/ids" change=0` to standard error, and warns until an announcer is listening.

- Each line of the tokens file has a customer, a `0` and a token. Make each token from 16 random bytes. It may be written as `sha256:` and its hash in hex. Both files are read at startup.
- Nothing is encrypted, so keep customers and the announcer on a network that you trust, or behind a TLS tunnel.
- After the first start, set `DATA_THERE=1`. A missing data folder then stops the server, where otherwise it would start empty and withdraw every route.
- Stop it with SIGTERM before you upgrade, since another build refuses the data that a crash leaves.

## What customers send
| Line | Reply |
|-|-|
| `ACCOUNT customer system token`, first | `OK`. The *requester* is that system of that customer. A name has 1 to 63 letters, digits, `.`, `_` or `-` |
| `REQUEST address`, `RELEASE address` | `OK n` once it's saved, where n is how many requesters now hold the address |
| `LIST` | `address first-asked system,system,…` for each of the customer's addresses, in order, and then `END` |

A script may send many lines without waiting, and gets the replies in order. A line that fails gets `ERR` and one of these words:

| Word | Meaning |
|-|-|
| `outside-blocks` | The address isn't in the customer's blocks |
| `not-held` | This requester has no request for the address |
| `bad-address` | It isn't a single IPv4 or IPv6 address |
| `too-many` | The customer has 100,000 requests, or the address has 1,000 requesters |
| `try-later` | Nothing was done, as when the disk is full. In a list it takes the place of `END`. Before sign-in it closes the connection |
| `unconfirmed` | It may or may not have been saved. Send it again, as you would after no reply |
| `sign-in-first`, `denied`, `bad-line` | The first line isn't an account line, the token isn't that customer's, or the line isn't a command. The connection is closed |

## What the announcer is sent
The server connects to `--announcer`, and sends batches of lines. Each ends with `END`, and the announcer replies `OK` once it has applied the batch.

    FULL                    This batch has every route, so withdraw any that it leaves out.
    ANNOUNCE 192.0.2.7
    END
    WITHDRAW 192.0.2.7      Other batches have changes, in order.
    ANNOUNCE 192.0.2.9
    END
    END                     An empty batch is a heartbeat, after 5 s of quiet.

Every connection begins with a `FULL` batch, and an announcer that falls over 10,000 changes behind may get another. With no `OK` in 30 s the server reconnects, and the announcer should then drop the old connection. It should ignore a batch that has no `END`, and keep its routes while it's disconnected.

## What's proved, and what's tested
These are proved of the table of requests (src/blackholes.stet) and the commands that change it (src/state.stet):
- Nobody holds an address outside their customer's blocks. A request or release for one is refused.
- An address is in the table exactly when a requester holds it, and no requester is counted twice.
- A request inside the blocks succeeds unless it's over a quota, and a release succeeds exactly when the requester holds the address. Neither touches anyone else's request, or the time of an address that stays.
- A repeated request, and anything that's refused, changes nothing.
- A request or release adds an announcement or a withdrawal to the journal exactly when its address enters or leaves the table.
- A page of a list has no address outside the customer's blocks.

The rest is only tested: signing in, parsing lines and blocks, counting a customer's quota, that a list is complete, which requests survive a change of blocks, and getting the journal to the log and the announcer. Simulations check that concurrent clients match one sequential order, and that confirmed changes survive crashes, power failures and a bad disk. test/run.stet runs the built server at its quotas. A snapshot's requests are checked against the blocks each time that it's loaded.

Measured once by hand, ten customers made a million requests in about 8 s, in 200 MB of memory, and a restart with them took about 1 s.
