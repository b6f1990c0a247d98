# Reviews

## 2027-01-06, at dc2298f: no bug found

### What was tried
All of it was on the built server, over UDP.

- **Text.** About 150 odd addresses, bases, payloads, labels and lifetimes, README.md's three examples, and an answer loaded back as the file.
- **A separate model.** 60,000 random registrations, refreshes, deletions and lookups from four senders, one of them on port 5683. Labels and filters had quotes, commas and stars, block sizes changed midway, and every tag was checked.
- **Callers.** Eight devices at once during reloads, bursts whose order matters, repeats, a stranger's refresh, the end of a lifetime, empty and huge datagrams, a restart, and SIGTERM while busy.
- **The file.** Renamed over, reached through swapped links and folders, cut short, removed, or turned into a pipe or a folder. A mended file was in use within about 4 s, even after 75 s of failed reloads.
- **Size.** Full registries and files of several shapes. The worst took about 380 MB, or 110 ms for a lookup. Memory stayed level over 180,000 short-lived registrations.

### For the owner to decide
These aren't counted as bugs, since each is documented or could be wanted. Each was seen, and could hurt a user.

1. **A restart can lose a device's room for good.** It forgets every registration, and a device only finds out at its next refresh, which by default may be 25 hours off. If an installer's tool gave `room=hall` and the device registers again without it, the label is gone.
2. **A tool that refreshes for a device takes over its address.** After a lamp registers `</on>` with no `base`, `POST /rd/lamp` from elsewhere gets 2.04, and lookups then point at that sender. The ticket asks for this, but a tool has to know to give `base`.
3. **A file that's cut short may still be valid.** One that ended at `;rt=lig` replaced the good links. An edit in place that keeps the size and the modification time isn't noticed until SIGHUP. Renaming a finished file over it, as README.md says to, avoids both.
4. **A value that ends in `*` can't be asked for exactly.** `room=A*` finds both `A*` and `A1`, and `room=A**` finds whatever begins with `A*`. Text is also compared by its bytes, so `room=Küche` misses a label whose `ü` was typed as `u` and a combining mark.
5. **An RFC 9176 client can get an empty answer with no warning.** `count=10` on `/rd-lookup/res` is taken as a filter, and `rt=core.rd*` doesn't find `/rd` unless the file lists it.
6. **The limits that you've already accepted are as described.** A late copy of a registration put `room=hall` back over `room=attic`. Two files made to share a tag joined into an address that neither had. Fetching all of a 3.9 MB answer in 1,024-byte blocks took 27 s.

The open question in NOTES.md, on the labels `href` and a relative `anchor`, still stands. Both get 4.00.
