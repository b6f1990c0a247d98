# Notes

## Rules that must always hold
1. Blocks that carry the same version tag join into exactly the full answer, whatever sizes I ask for, and even if the links change, devices come and go, or the server restarts meanwhile.
2. I get a link only if it meets every one of my filters, and I get every link that does.
3. A comma or a semicolon inside a quoted value never splits a link.
4. Every address that I get is absolute, and points where the device's description meant it to.
5. The reply to my lookup depends only on my request and the links. It doesn't matter who I am, or what anyone looked up before.
6. No datagram and no bad edit of the links file stops a running server.
7. I find a device's latest accepted links, with its labels on them and on no others, from the moment it's told so until it registers again, leaves or its lifetime is up, and never afterward. Only a restart forgets them sooner.
8. A request changes only the device that it names. A refused one changes nothing, not even a lifetime.
9. Commenting out the line that begins with a link's address never gives its attributes to another link.
10. Once my valid file has stopped changing, its links are in use within ten seconds, whatever its size and dates.
11. A request to `/rd-lookup/res` that asks for paging never gets 2.05.

## Other rules
- There's no cache, rate limit or multicast, and a version tag has no secret key, since the network and all who write links are trusted.

### The file and its links
- So that a bad edit can't use up the server's memory or time, the file may have 32 MiB, an address or anchor and its base may come to 4 MiB as they're written, and the bases may come to 256 MiB when each is counted once for every address and anchor under it.
- A file is also invalid if it isn't UTF-8, or has a relative address with no `@base` before it, a CoAP address or anchor with no host, an address, anchor or base that needs percent-encoding, an attribute named `href`, or a line break or a control character other than a tab inside quotes. As in RFC 6690, those are ASCII's.
- An LF, a CR LF and a lone CR each end one line, even when they're mixed. An error's column counts characters.
- A comment ends with its line. After a name or an unquoted value, it needs a space before it, since a `#` that touches one belongs to it.
- A value that has a `<` or ends in `@base` needs quotes, though RFC 6690 doesn't ask for them. Without them the file is invalid, since the value may have run into the next link or base.
- What needs percent-encoding is as in RFC 3986, and not as in a browser. So it includes `^`, `{`, `|`, `}`, a bracket that isn't around the host, a second `#`, and a `%` that begins no escape.
- A host is invalid if it has a percent escape or an IPv6 zone, or is a number that isn't a plain IPv4 address, such as `1234` or `192.168.001.010`.
- Any scheme is allowed, so `<lamp.local:5683/on>` loads as it's written.
- A link's address is resolved against `@base`, even if the link has an anchor.
- In a path, `%2e` and `%2e%2e` are resolved as `.` and `..` are.
- The server may start with a file of no bytes. To reload with no links, leave a blank line in the file.
- Links are sent in the file's order, and duplicates are kept. Attribute names, schemes and hosts are sent in lower case, a port has no leading zeros, and an anchor is always quoted.

### Lookups
- A filter's name ignores case, and its value doesn't. A `*` that isn't at the end is a plain character. An attribute with no value counts as having an empty one, and if an attribute repeats, any of its values may match.
- If no link matches, the reply is 2.05 with no payload.
- 4.00 is the reply to a filter with no name, more than 32 filters, the reserved block size, or a block past the end. An empty part of a query is ignored.
- An ETag or an Observe in a request is ignored.

### Any request
- A request is refused for the first of these faults that it has:
  1. 4.02 for a critical option that isn't supported
  2. 5.05 for asking for a proxy
  3. 4.04 for another path
  4. 4.05 for another method
  5. 4.06 for a lookup's Accept, or 4.15 for a registration's Content-Format, that isn't link-format
  6. 4.00 for paging
  7. any other 4.00
  8. 4.04 for a name that isn't registered
  9. 5.03 for lack of room
- A confirmable message that's a ping, a response or malformed gets a reset. A non-confirmable one of those, or one with an unsupported critical option, gets no reply.
- A non-confirmable request gets a non-confirmable reply with the same message id.

### Registrations
- A sender's base is `coap://`, its address, and its port unless that's 5683. IPv4 is dotted, even on an IPv6 socket. IPv6 is in brackets, in the form of RFC 5952, with no zone.
- The 4 MiB of registered links are counted as a lookup sends them: resolved, with their labels, their `ep` and the commas between them. So a label counts once for each link that gets it, with its quotes and backslashes. A registration with no links still counts toward the 10,000.
- A parameter's name is in lower case, so `EP` is a bad label. A refresh takes only `lt` and `base`, and a `DELETE` takes none. `lt` may have leading zeros.
- A label's value is all that follows the first `=`. It may not have a tab, though a quoted value in a link may. Like any part of a query, a label of over 255 bytes gets 4.02.
- A label is checked even if no link would get it. A link's own attribute keeps a label off even if it has no value.
- An `anchor` label is sent as any absolute anchor is, so `COAP://Hub/a/../b` becomes `coap://hub/b`.
- A bad name in a path is 4.00, even for a `DELETE`, and so is the empty one in `/rd/`. A longer path is 4.04.
- Only a registration's first Content-Format counts. That of a refresh or a `DELETE` is ignored, as are a `DELETE`'s payload, and an Accept or a Block2 in any of the three.
- The file may have `ep` attributes of its own. They don't reserve a name.
