# Notes

## Open questions
1. **What about a restoration that a device has heard nothing of?** An offline device goes on showing
   a circuit as isolated after someone else restores it. The spec allows that, since it speaks of the
   reports that a device knows of, and forbids a timeout, since clock time never settles the question.
   So "isolated" doesn't replace locking off and testing for dead.
2. **Which circuits does a gap affect?** Every circuit, here. A device can't tell what a report that
   it lacks is about, so any circuit may be the one that was restored. If the only device that holds a
   known report never comes back, the others show everything as possibly live for good.
3. **Do two concurrent isolations make a circuit isolated?** Not here, since neither follows the other.
   It takes one more isolation report, from a device that holds both.
4. **Is a torn save missing evidence?** Not here. If a device loses power while saving a restoration,
   its own or a peer's, it restarts showing the earlier isolation. It could instead show everything as
   possibly live until a peer answers, but then a device that restarts offline would be no use. Nor
   would that cover a cut before the first byte, which leaves no trace.
5. **Does storage have to be distrusted?** The spec names only crashes, so entries have no checksum. One
   flipped bit in a restoration's circuit name, or in the journal's last newline, brings the earlier
   isolation back. A device that loses a saved entry of its own also uses that report's number again,
   and the crew may then never agree. Real devices would need checksums, and a new name after any loss.

## Rules that must always hold
1. A device shows a circuit as isolated only if it holds an isolation report that follows every other
   report it knows of for that circuit.
2. While a device knows of a report that it doesn't hold, it shows nothing as isolated.
3. What a clock says never changes what a device shows.
4. A saved report is never lost or changed, whatever crashes, and however messages are lost, delayed
   or repeated.
5. A device never confirms, sends or shows anything that a crash could make it forget.
6. Once messages flow again, every device holds every saved report, and they all show the same.
7. No id ever stands for two different reports, even after a crash.

## Other rules
- A device has "seen" the reports that it holds. One that it has only heard of isn't in the history of
  a report that it writes, so the two are concurrent.
- A report that wasn't confirmed may or may not be there after a restart. The electrician should
  enter it again, and shouldn't switch a circuit on until the restoration is confirmed.
- A device whose save fails shows every circuit as possibly live, and does nothing until it restarts.
- A device won't start if its journal has an unreadable entry, other than a last one with no newline.
- Nor will it start if it fails to remove that last one. The next restart tries again.
- Names are compared exactly, so `Oven` isn't `oven`. A script has to declare its devices and circuits.
- Every device is trusted, and has a name of its own. One whose storage was wiped needs a new name, or
  it would use its report numbers again.
- In a script, crashing a device that's down or restarting one that's up does nothing.
- Nor does cutting the link from a device to itself.
- `crash ann restarting` waits for a restart that has a torn save to remove, since no other writes.
- In a random shift, every fault ends within 12 reports. A power cut that hasn't struck by then is
  called off.
