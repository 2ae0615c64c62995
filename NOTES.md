# Notes

## Open questions
- **Who is a requester?** One of a customer's systems, by the name that it gives in its account line. A request outlives its connection. A customer's systems share its token, so one of them can sign in under another's name, which is also how to clean up after a system that has died.
- **How is the announcer told?** The spec gives no protocol, so the server connects to it and sends lines. A customer's `OK` means that the change is saved, and doesn't wait for the announcer.
- **What if a block is taken from a customer who has requests in it?** They're released when the server starts with the new blocks. Otherwise nobody could release them, and the next owner's traffic would be dropped. So a block that's left out by mistake loses its blackholes too.
- **May two customers' blocks overlap?** No, and the server won't start if they do, since one customer could then cut off another.

## Rules that must always hold
1. Nobody can blackhole or release an address outside their own blocks. Trying is refused, and changes nothing.
2. An address is dropped exactly when at least one requester holds it, so it's withdrawn only after the last one releases it.
3. A release from a requester that doesn't hold the address changes nothing.
4. Asking twice counts once, so one release always undoes it.
5. A request or release that was confirmed survives a restart, a crash or a power failure.
6. Nobody sees or changes a customer's requests without that customer's token.
