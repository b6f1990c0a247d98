# Reviews

## 2027-01-06, at dc2298f: no bug found

### What was tried
All of it was on the built server, over UDP.

- **Text.** About 150 odd addresses, bases, payloads, labels and lifetimes, README.md's three examples, and an answer loaded back as the file.
- **A separate model.** 60,000 random registrations, refreshes, deletions and lookups from four senders, one of them on port 5683. Labels and filters had quotes, commas and stars, block sizes changed midway, and every tag was checked.
- **Callers.** Eight devices at once during reloads, bursts whose order matters, repeats, a stranger's refresh, the end of a lifetime, empty and huge datagrams, a restart, and SIGTERM while busy.
- **The file.** Renamed over, reached through swapped links and folders, cut short, removed, or turned into a pipe or a folder. A mended file was in use within about 4 s, even after 75 s of failed reloads.
- **Size.** Full registries and files of several shapes. The worst took about 380 MB, or 110 ms for a lookup. Memory stayed level over 180,000 short-lived registrations.

### For the owner to decide
These aren't counted as bugs, since each is documented or could be wanted. Each was seen, and could hurt a user.

1. **A restart can lose a device's room for good.** It forgets every registration, and a device only finds out at its next refresh, which by default may be 25 hours off. If an installer's tool gave `room=hall` and the device registers again without it, the label is gone.
2. **A tool that refreshes for a device takes over its address.** After a lamp registers `</on>` with no `base`, `POST /rd/lamp` from elsewhere gets 2.04, and lookups then point at that sender. The ticket asks for this, but a tool has to know to give `base`.
3. **A file that's cut short may still be valid.** One that ended at `;rt=lig` replaced the good links. An edit in place that keeps the size and the modification time isn't noticed until SIGHUP. Renaming a finished file over it, as README.md says to, avoids both.
4. **A value that ends in `*` can't be asked for exactly.** `room=A*` finds both `A*` and `A1`, and `room=A**` finds whatever begins with `A*`. Text is also compared by its bytes, so `room=Küche` misses a label whose `ü` was typed as `u` and a combining mark.
5. **An RFC 9176 client can get an empty answer with no warning.** `count=10` on `/rd-lookup/res` is taken as a filter, and `rt=core.rd*` doesn't find `/rd` unless the file lists it.
6. **The limits that you've already accepted are as described.** A late copy of a registration put `room=hall` back over `room=attic`. Two files made to share a tag joined into an address that neither had. Fetching all of a 3.9 MB answer in 1,024-byte blocks took 27 s.

The open question in NOTES.md, on the labels `href` and a relative `anchor`, still stands. Both get 4.00.

## 2027-01-06, at c5ba5d6: one small bug

### Bugs
1. **A new file that's renamed into place can go unnoticed, with nothing logged.** It takes two renames close together, and a last file with the same size and modification time as the one in use. That's rare, but files from one archive, or from a build with fixed dates, do share a time.
   - **Input.** On ext4, make `v1`, `v2` and `v3`, holding `<coap://10.0.0.1/on>`, `<coap://10.0.0.2/on>` and `<coap://10.0.0.3/on>`. Then run this, and look up with no filter:

         touch -d 2027-01-01 v1 v2 v3
         cp -p v1 links
         tmp/main --listen 127.0.0.1:5683 --links links &
         sleep 3
         for v in v2 v3; do cp -p $v new && mv new links; done

   - **The right answer** is `<coap://10.0.0.3/on>`. README.md says that the file is loaded again within a few seconds of a change, and that renaming is how to replace it. Point 3 of the last review says that renaming avoids a missed change.
   - **The program** gave `<coap://10.0.0.1/on>` in five runs of five, in one of them after 70 s. SIGHUP brought in the new file. A single rename was noticed, and so were two when the times differed by a nanosecond.

### What was tried
All of it was on the built server, over UDP, and aimed at what the last review doesn't list.

- **Addresses.** 60,000 random bases with an address and an anchor, against a separate model of RFC 3986. They had users, ports, IPv6 hosts, queries, fragments and dots. Also about 60 odd hosts and payloads, and ten odd files.
- **Options.** 100,000 random mixes of method, path, token and options against a separate model of which reply applies. They differed only in that a Content-Format of 9 or 300 bytes gets 4.15, where RFC 7252 would ignore it. NOTES.md and README.md allow that.
- **Load.** 10,000 devices at once that resend as RFC 7252 says, a transfer while devices move, and a reload and SIGTERM during a flood of lookups.
- **Running.** SIGHUP at the start and 600 times in a row, a log that's full or closed, a pause past a lifetime, and a file that's replaced every second.
- **Not tried.** Listening on every interface, since servers here have to stay on the loopback address.

### For the owner to decide
These aren't counted as bugs, since each follows from a documented rule or could be wanted. Each was seen, and could hurt a user.

1. **A long answer may never arrive while devices keep changing.** With 10,000 devices, fetching the 546 KB for `rt=light` took 1.4 s. When one of them moved each second, a caller that followed README.md started again 29 times in 30 s, and never finished. A narrower filter is the only way out.
2. **Lookups hold up registrations, and can make a live device drop out.** After a power cut, 10,000 devices registered in 0.5 s. When each also made one lookup, the last was registered after 22 s, or 53 s beside a full file. A device with `lt=10` sent its refresh at 5 s, behind 2,000 unfiltered lookups of a full file, and got 4.04 at 16 s.
3. **Commenting out one line can give a wrong answer.** In a link that's written over several lines, a `#` before just the first gives its attributes to the link before it. So `</x>;rt=temp`, `#</y>` and `;rt=light` made the thermometer a light. Likewise, if two files are joined and the first ends in a comment with no line ending, the second's `@base` is lost, and its links point at the wrong device.
4. **A mistyped parameter becomes a label.** `ttl=60` in place of `lt=60` gets 2.01, so the device has the default lifetime of 25 hours.
5. **`href` doesn't know CoAP's default port.** `href=coap://h/a` misses a link whose base was given as `coap://h:5683`, though it's the same address.
6. **A file that's rewritten in place every second isn't loaded until that stops.** The links were 24 s old when the trial ended. This is logged.
7. **An error's line number doesn't count a lone CR,** though a comment ends at one. A fault on the third line of such a file was reported "on line 1, column 12".
