# Blackhole request server

Customers ask over TCP for single addresses in their own blocks to be dropped at the network's edge. SPEC.md has the brief.
