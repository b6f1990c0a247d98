# Small Device Resource Finder

This server helps small devices to find the lights, thermometers and other resources around them. It speaks CoAP, a compact request protocol over UDP. Each resource is described by a link, which gives its address and attributes, and which comes from a file or from a device that registers itself.

A caller asks for the links that meet its filters, and gets them with their addresses resolved. A long answer comes in numbered blocks, and the server remembers nothing about who asked.

## Running it

Build the server, and start it with the example file:

    stet build
    tmp/main --listen 127.0.0.1:5683 --links example.links

Then ask it for the light sensors. Point a CoAP client at `coap://127.0.0.1/.well-known/core?rt=light*&if=sensor`, or send that request by hand from another terminal:

    python3 - <<'END'
    import socket
    s = socket.socket(type=socket.SOCK_DGRAM)
    s.sendto(b"\x40\x01\0\1\xbb.well-known\x04core\x49rt=light*\x09if=sensor", ("127.0.0.1", 5683))
    print(s.recv(1500).rpartition(b"\xff")[2].decode())
    END

That prints `<coap://[2001:db8::1]/sensors/light>;rt="light-lux";if="sensor"`.

Anyone who can reach the server can look links up, and replace or end any registration, so keep it on a network that you trust. SIGTERM stops it. It exits with 2 for a bad option or file, and with 1 if it can't listen.

## The links file

The file is in link-format (RFC 6690), with `#` comments, and whitespace will do in place of the comma between links. An `@base` line says what the addresses and anchors after it are relative to:

    @base <coap://lamp.local/v1/>
    <state>;rt="light dimmer";title="Hall, north; by the stairs"

To comment out a link, put a `#` before each of its lines. If a comment begins with `<`, after any spaces, tabs and further `#`s, and the next thing that isn't whitespace or a comment is `;`, the file is invalid. The error gives that `;`'s line and column.

The server loads the file again within ten seconds of its last change, whatever its size and dates, or at once on SIGHUP. Replace it by renaming a new one over it, so that it's never read half written. If the new file is missing, empty or invalid, the reason is logged and the old links stay in use.

## Looking links up

A lookup is a `GET` of `/.well-known/core` or `/rd-lookup/res`, and each part of its query is a filter. The answer has the file's links, and then the devices' in byte order of their names.

| Query | Finds links that have |
|-|-|
| `rt=light` | an `rt` of exactly `light` |
| `rt=li*` | an `rt` that begins with `li` |
| `obs` | an `obs` attribute, with any value or none |
| `href=coap://lamp.local/*` | a resolved address that begins that way |

A link has to meet every filter. `rt`, `if`, `rel`, `rev` and `ct` are lists, so one of their words is enough to match.

The two paths give the same answers, and neither has paging. On `/rd-lookup/res`, a part of the query named `page` or `count`, in any case and with or without a value, gets 4.00. On `/.well-known/core` both are filters, and both may be attributes or labels.

### Blocks

Ask for a block with the Block2 option (RFC 7959), in any size from 16 to 1,024 bytes. Without it, an answer of over 1,024 bytes comes in blocks of that size. Each block has the whole answer's size in Size2, and its version tag in ETag. If the tag changes, or a later block is refused with 4.00, the answer has changed, so start again from block 0.

## Registering

A device signs itself in, much as in RFC 9176. This registers a fan for a minute, and then finds it:

    python3 - <<'END'
    import socket
    s = socket.socket(type=socket.SOCK_DGRAM)
    s.connect(("127.0.0.1", 5683))
    s.send(b"\x40\x02\0\2\xb2rd\x46ep=fan\x05lt=60\xff</on>;rt=fan")
    assert s.recv(1500)[1] == 0x41  # 2.01
    s.send(b"\x40\x01\0\3\xb9rd-lookup\x03res\x46ep=fan")
    print(s.recv(1500).rpartition(b"\xff")[2].decode())
    END

That prints `<coap://127.0.0.1:PORT/on>;rt=fan;ep="fan"`, with the port that it sent from.

| Request | Reply | What it does |
|-|-|-|
| `POST /rd?ep=NAME`, with links | 2.01 | Registers them, in place of any under that name |
| `POST /rd/NAME` | 2.04, or 4.04 if it isn't registered | Starts the lifetime again |
| `DELETE /rd/NAME` | 2.02 | Ends the registration, if there is one |

- NAME is 1 to 63 ASCII letters, digits and `-._:`, and begins with a letter or a digit. Case matters.
- Either POST may give `lt`, a lifetime of 1 to 4294967295 seconds, and `base`, which is like an `@base`. A refresh keeps the last ones given. If none was, the lifetime is 90000, and the base is the latest sender's address. Relative addresses and anchors follow the base.
- The links are written as in the file, but with no `@base` line and no `ep` attribute.
- A bad name, parameter, label or payload gets 4.00 with a reason, and links with a Content-Format other than 40 get 4.15.
- A reload keeps registrations. A restart forgets them, so a device should register again when a refresh gets 4.04.

### Labels

Every parameter of `POST /rd` other than `ep`, `base` and `lt` is a label. This registers a lamp in the hall, and then finds it by its room:

    python3 - <<'END'
    import socket
    s = socket.socket(type=socket.SOCK_DGRAM)
    s.connect(("127.0.0.1", 5683))
    s.send(b"\x40\x02\0\4\xb2rd\x47ep=lamp\x09room=hall\xff</on>;rt=light")
    assert s.recv(1500)[1] == 0x41  # 2.01
    s.send(b"\x40\x01\0\5\xb9rd-lookup\x03res\x49room=hall")
    print(s.recv(1500).rpartition(b"\xff")[2].decode())
    END

That prints `<coap://127.0.0.1:PORT/on>;rt=light;room="hall";ep="lamp"`.

- A label is `name=value`, and its name may not repeat. The name is 1 to 32 lower-case ASCII letters, digits and `-`, and begins with a letter. The value is UTF-8 text that isn't empty and has no ASCII control character.
- `href` can't be a label, and an `anchor` has to be an absolute address.
- Each of the device's links gets the labels in the query's order, after its own attributes and before `ep`. A link that has its own attribute of that name doesn't get that label.
- A refresh keeps the labels, and neither it nor a `DELETE` may give any. Registering again replaces them all, even with none.

## Limits

### Sizes

- The file's links may come to 4 MiB as they're sent, which is about 40,000 of them. A file with more is invalid. NOTES.md has the other limits that are checked as a file loads, on the size of the file, of each address and of the bases.
- There's room for 10,000 registrations and 4 MiB of their links, counted as they're sent, with their labels. A request that would go over gets 5.03, and nobody is evicted.
- A device's links have to fit one datagram. A datagram of over 1,500 bytes gets no reply.

### What may surprise you

In the file:

- With commas first, commenting out just `,</y>` isn't caught, so a `;` line after it joins the link before.
- A comment hides an `@base` on its line, so files that are joined must each end with a line ending.

In a lookup:

- Filters compare bytes, so `href=coap://h/a` misses `coap://h:5683/a`. A final `*` is always a wildcard.
- `rt=core.rd*` finds `/rd` only if the file lists it.
- A long answer may never finish while its links keep changing, and a narrower filter is the way out.

In registering:

- A restart forgets labels too, and a device only learns of it at its next refresh.
- A mistyped parameter, such as `ttl=60`, becomes a label.
- A tool that refreshes for a device has to give `base`, if none was given before, or the device's links will point at the tool.
- A flood of lookups can delay a refresh, so a device should refresh well before its lifetime is up.
- Message ids aren't remembered, so each copy of a request is carried out as it arrives. If the network delays a copy of a registration until after the device has left or registered again, it brings the old registration back, and a late copy of a `DELETE` ends a newer one.

### Time and memory

These figures were measured, and aren't promises.

- Each block is worked out afresh, which takes about 1.5 ms for 10,000 links.
- To notice a change, the server hashes the file every two seconds, which takes about 10 ms for the largest.
- The server doesn't answer while it loads the file. Refusing the worst files that were tried took up to 1.5 s or about 250 MB, beside the links in use.
- 10,000 ordinary registrations in a row took under a second beside a full file. The worst payloads that were tried took 6 s or about 200 MB. With hundreds of labels each, the worst took 10 ms a request or about 400 MB.

## What's proved

`stet prove` proves these rules for every input. The proofs assume the claims of Stet's own libraries, and that memory and time don't run out. They take one request at a time, and start from the links and registrations that the server has just then.

- **Filters.** Each part of a query that isn't empty is one filter. An answer has exactly the links that meet every filter: the file's, and then those of each device whose lifetime isn't up, in order of name.
- **Requests.** A valid lookup gets 2.05 if its block exists, and 4.00 if it doesn't. No other datagram gets 2.05. Every reply but a reset has its request's id and token.
- **Paging.** A request to `/rd-lookup/res` whose query has a part named `page` or `count` isn't a valid lookup, and never gets 2.05. If its method and options are acceptable, it gets 4.00 with the reason `no paging`.
- **Blocks.** A 2.05 has the block that was asked for, no larger than was asked, and the answer's tag. If the caller asked for blocks or needs them, it also says which block it is, whether more follow, and the whole answer's size.
- **Joining blocks.** Consecutive blocks with the same tag join into exactly the full answer, even if their sizes differ. That assumes that two versions of an answer don't share a tag, though someone who writes the links could make them share one on purpose.
- **Registering.** A request changes only the device that it names, and only if it gets 2.01, 2.04 or 2.02.
  - After 2.01, the device has the links that were read from its payload, each ending with its labels and its one `ep`. They end when the lifetime that was read is up, whatever the date is set to.
  - Only a device that's still registered gets 2.04. It's then as if it had registered again, with the same labels and the last `base` and `lt` that were read from it.
  - After 2.02, it has no links.
- **Labels.** An accepted registration has just the labels in its query, in order. They're all valid, and have different names. Each of its links gets every label whose name it doesn't already have, and no other link gets them. With no labels, a link gains only its `ep`.
- **Room.** There are never more than 10,000 registrations or 4 MiB of their links. The registry takes a registration exactly when it fits, not counting what has ended or is being replaced.
- **What's sent.** A datagram is decoded exactly when it has the layout of RFC 7252, as src/wire.stet states it. Unless it's a request under `/rd`, it changes nothing, and its reply depends only on it, the links and the time. Each reply is handed to the socket once, in that layout, for its sender. Nothing else is sent over UDP.
- **Commas and semicolons.** Every link is sent in link-format. A caller that splits an answer at the commas outside quotes and angle brackets gets exactly the matching links. Splitting a link at its semicolons in the same way gives exactly its address and its attributes.
- **Reading links.** A quoted value is read whole, if it has no control character and is quoted as the server would write it. An answer of up to 4 MiB that's saved as the file loads as the same links, unless resolving one of its addresses or anchors again would change it.
- **Addresses.** Every address and anchor that's sent has a scheme, a host if it's a CoAP address, and no space, quote or angle bracket. A link's address is the one in its brackets, resolved against a base by RFC 3986 as Stet's url library states it. So a path never leads away from that base's host. An address or a base is refused if its path, query or fragment needs percent-encoding.
- **Bad input.** Parsing a file, working out the reply to any datagram, and encoding that reply always finish, and never panic. The proof leaves out a library's panic for a map of 2^48 entries, which the limit of 10,000 rules out. The parser never keeps more than 4 MiB of links, counted as they'd be sent.

## What's only tested

`stet test --scripts` runs the tests. Nothing in this list is proved.

- **Remembering.** The server keeps its links and registrations from one request to the next. Random runs of registering with and without labels, refreshing, leaving and waiting are compared with a separate model.
- **Reloading.** A reload brings in the new file, and leaves the registrations alone. After random runs of edits, with and without a new size or date, a valid file is in use within ten seconds, and then adds nothing to the log.
- **Reading all that was written.** A device's payload, or a file written by hand, yields every link and attribute in it. That's tried on files with random devices, comments, line endings and missing commas, and with any of their lines commented out. Each kind of error gives its line and column after any mix of line endings.
- **Addresses.** The right base is used, an anchor is resolved as an address is, and the result needs no percent-encoding. Resolving is tried on examples from RFC 3986, on every short path against a separate model, and with every byte in each part of an address.
- **Accepting a change.** Valid requests to register, refresh or leave are accepted, as are valid labels. `lt`, `base` and the sender's address are read correctly.
- **Refusals other than for paging.** Each invalid request is refused or ignored as NOTES.md says. A bad label gets 4.00, and a request gets 5.03 just when it doesn't fit.
- **Tags.** A version tag is the first 64 bits of the answer's SHA-256.
- **Receiving.** A datagram of up to 1,500 bytes is received whole. The layout of messages is also tried on examples from RFC 7252.
- **Memory and time.** A reload of each kind of oversized file stays within a bound on its memory and time.

Some tests run the whole server on a simulated network, with reloads, restarts, changes of the date, the largest datagram, and callers and devices at the same time.

test/run.py runs the built server over real UDP. It tries random queries against a separate model, damaged datagrams, new files with the old one's size and date, the largest datagram, file and registry, the room that labels take, IPv6 senders and the exit codes.
