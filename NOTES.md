# Notes

## Open questions
- **Will it face an open network?** SPEC.md speaks of nearby devices, so the server answers anyone who can reach it. A request of about 20 bytes can draw a reply of about 1,050, so on an open network a forged sender could use it to flood someone else. There it would need the Echo challenge of RFC 9175, which not every small device supports.
- **Do devices have to find the server itself by multicast?** SPEC.md doesn't say so. It joins no multicast group, so callers need its address.
- **Should `href=/lamp` match a link whose address was written as `</lamp>`?** It doesn't. As in a resource directory (RFC 9176), a filter sees the resolved address that the caller would get.

## Rules that must always hold
1. Blocks that carry the same version tag join into exactly the full answer, whatever sizes I ask for, and even if the links change or the server restarts meanwhile.
2. I get a link only if it meets every one of my filters, and I get every link that does.
3. A comma or a semicolon inside a quoted value never splits a link.
4. Every address that I get is absolute, and points where the device's description meant it to.
5. My reply depends only on my request and the links. It doesn't matter who I am, or what anyone asked before.
6. No datagram and no bad edit of the links file stops a running server.
