# Notes

## Open questions
- **Is everyone who writes links trusted?** Rule 1 depends on it. A version tag is 64 bits of a hash, which is all that an ETag holds. Two answers won't share one by chance, but a minute's search found that `<coap://kfhelhiepokgkmhh/on>` and `<coap://imbcidfpahpklfbg/on>` do. If one replaced the other during a transfer, the caller would join parts of both. A hash with a secret key would stop that, but the key would have to be kept across restarts.
- **Will it face an open network?** SPEC.md speaks of nearby devices, so the server answers anyone who can reach it. A request of about 20 bytes can draw a reply of about 1,050, so on an open network a forged sender could use it to flood someone else. There it would need the Echo challenge of RFC 9175, which not every small device supports.
- **Will callers fetch long answers, or ask often?** Nothing is cached and no caller is slowed, so about 150 unfiltered requests a second keep a server with 40,000 links busy, and other callers' requests are lost. Fetching all of 10,000 links in 64-byte blocks takes 15 s of its time. With millions of one-letter attributes or words, one request can take 0.7 s. A cache of answers would help with transfers, and wouldn't have to remember who asked.
- **Do devices have to find the server itself by multicast?** SPEC.md doesn't say so. It joins no multicast group, so callers need its address.
- **Should `href=/lamp` match a link whose address was written as `</lamp>`?** It doesn't. As in a resource directory (RFC 9176), a filter sees the resolved address that the caller would get.
- **Should a `#` that touches a name or an unquoted value begin a comment?** It doesn't, since RFC 6690 allows it there, as in `rt=urn:x#lamp`. So `rt=light#old` loads with that whole value, and `rt=light` doesn't find it. The alternative is to refuse such a file, and ask for quotes or a space.
- **Should `<lamp.local:5683/on>` be refused?** It's probably a typo, but it loads as it's written, since RFC 3986 reads `lamp.local` as its scheme. Only a CoAP address needs a host, so that `<urn:dev:1>` loads. The alternative is a list of the schemes that are allowed.

## Rules that must always hold
1. Blocks that carry the same version tag join into exactly the full answer, whatever sizes I ask for, and even if the links change or the server restarts meanwhile.
2. I get a link only if it meets every one of my filters, and I get every link that does.
3. A comma or a semicolon inside a quoted value never splits a link.
4. Every address that I get is absolute, and points where the device's description meant it to.
5. My reply depends only on my request and the links. It doesn't matter who I am, or what anyone asked before.
6. No datagram and no bad edit of the links file stops a running server.

## Other rules
- The links may come to 4 MiB as they're sent, which is about 40,000 of them. A file with more is invalid.
- So that a bad edit can't use up the server's memory or time, the file may have 32 MiB, an address or anchor and its base may come to 4 MiB as they're written, and the bases may come to 256 MiB when each is counted once for every address and anchor under it.
- A file is also invalid if it isn't UTF-8, or has a relative address with no `@base` before it, a CoAP address or anchor with no host, an address, anchor or base that needs percent-encoding, an attribute named `href`, or a line break or a control character other than a tab inside quotes. As in RFC 6690, those are ASCII's.
- A comment ends at an LF or a CR. After a name or an unquoted value, it needs a space before it.
- A value that has a `<` or ends in `@base` needs quotes, though RFC 6690 doesn't ask for them. Without them the file is invalid, since the value may have run into the next link or base.
- What needs percent-encoding is as in RFC 3986, and not as in a browser. So it includes `^`, `{`, `|`, `}`, a bracket that isn't around the host, a second `#`, and a `%` that begins no escape.
- A host is invalid if it has a percent escape or an IPv6 zone, or is a number that isn't a plain IPv4 address, such as `1234` or `192.168.001.010`.
- A link's address is resolved against `@base`, even if the link has an anchor.
- In a path, `%2e` and `%2e%2e` are resolved as `.` and `..` are.
- A reload keeps the old links if the file is gone or has no bytes. To serve no links, leave a blank line in it.
- Links are sent in the file's order, and duplicates are kept. Attribute names, schemes and hosts are sent in lower case, a port has no leading zeros, and an anchor is always quoted.
- A filter's name ignores case, and its value doesn't. Only a `*` at the end is a wildcard. An attribute with no value counts as having an empty one, and if an attribute repeats, any of its values may match.
- If no link matches, the reply is 2.05 with no payload.
- 4.00 is the reply to a filter with no name, more than 32 filters, the reserved block size, or a block past the end. An empty part of a query is ignored.
- Another path is 4.04, another method 4.05, an Accept other than link-format 4.06, a request for a proxy 5.05, and a critical option that isn't supported 4.02. An ETag or an Observe in a request is ignored.
- A confirmable message that's a ping, a response or malformed gets a reset. A non-confirmable one of those, or one with an unsupported critical option, gets no reply. Nor does a datagram of over 1,500 bytes.
- A non-confirmable request gets a non-confirmable reply with the same message id.
