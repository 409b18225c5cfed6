# Shared Treehouse Building

A binary TCP server for a small cooperative building game. SPEC.md is the brief, and PROTOCOL.md
says how to write a client.
