# Small Device Resource Finder

A CoAP discovery server for small devices. It loads link descriptions from a file, resolves their addresses, and answers `GET /.well-known/core` over UDP with the links that meet the caller's filters. A long answer comes in numbered blocks, and the server remembers nothing about who asked.

## Running it

    stet build
    tmp/main --listen 127.0.0.1:5683 --links example.links

Then point a CoAP client at `coap://127.0.0.1/.well-known/core?rt=light*&if=sensor`, or send that request by hand:

    python3 - <<'END'
    import socket
    s = socket.socket(type=socket.SOCK_DGRAM)
    s.sendto(b"\x40\x01\0\1\xbb.well-known\x04core\x49rt=light*\x09if=sensor", ("127.0.0.1", 5683))
    print(s.recv(1500).rpartition(b"\xff")[2].decode())
    END

That prints `<coap://[2001:db8::1]/sensors/light>;rt="light-lux";if="sensor"`.

It answers anyone who can reach it, so keep it on a network that you trust. SIGTERM stops it. It exits with 2 for a bad option or file, and with 1 if it can't listen.

## The links file

It's in link-format (RFC 6690), with `#` comments, and commas between links are optional. An `@base` line says what the addresses and anchors after it are relative to:

    @base <coap://lamp.local/v1/>
    <state>;rt="light dimmer";title="Hall, north; by the stairs"

The server loads the file again within a few seconds of a change, or at once on SIGHUP. Replace it by renaming a new one over it, so that it's never read half written. If the new file is invalid, the reason is logged and the old links stay in use.

## Filters

| Query | Finds links that have |
|-|-|
| `rt=light` | an `rt` of exactly `light` |
| `rt=li*` | an `rt` that begins with `li` |
| `obs` | an `obs` attribute, with any value or none |
| `href=coap://lamp.local/*` | a resolved address that begins that way |

A link has to meet every filter. `rt`, `if`, `rel`, `rev` and `ct` are lists, so one of their words is enough to match.

## Blocks

Ask for a block with the Block2 option (RFC 7959), in any size from 16 to 1,024 bytes. Without it, an answer of over 1,024 bytes comes in blocks of that size. Each block has the whole answer's size in Size2, and its version tag in ETag. If the tag changes, or a later block is refused with 4.00, the answer has changed, so start again from block 0.

Each block is worked out afresh, which takes about 1.5 ms for 10,000 links.

## What's proved

- **Filters.** An answer has exactly the loaded links that meet every filter, in order. Reading a filter from a query is only tested.
- **Blocks.** A reply with content has the requested block of that answer and the answer's tag, and is no larger than the caller asked for. Consecutive blocks with the same tag join into exactly the full answer, even if their sizes differ. That assumes that two versions of an answer don't share a tag, which is the first 64 bits of their SHA-256.
- **Quoted values.** A value that's quoted as the server writes one, and has no control characters, is read whole, whatever commas, semicolons or quotes it holds, and nothing after it is read with it. The rest of reading and writing a link is only tested.
- **No panics** in parsing the file, working out the reply to any datagram, or encoding it.

## What's only tested

- Resolving addresses, on examples from RFC 3986.
- The layout of CoAP messages, and which requests are served, refused or ignored.
- Reloads, restarts and callers at the same time, on a simulated network.
- The built server over real UDP, by test/run.py: random queries against a separate model, damaged datagrams, and the largest file.
