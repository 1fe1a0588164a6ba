# Notes

## Rules that must always hold
1. A device shows a circuit as isolated only if it holds an isolation report that follows every other
   isolation and restoration it knows of for that circuit. So after two concurrent isolations it takes one
   more, from a device that holds both. Locks, unlocks and sign-offs say nothing about power.
2. While a device knows of a report that it doesn't hold, it shows nothing as isolated, since it can't tell
   what that report is about.
3. What a clock says never changes what a device shows.
4. A saved report, which may be a lock, an unlock or a sign-off, is never lost or changed, and its id never
   stands for another, whatever crashes, and however messages are lost, delayed or repeated.
5. A device never confirms, sends or shows anything that a crash could make it forget. That includes word
   that a device has saved a lock.
6. Once messages flow again, every device holds every saved report, they all show the same statuses and
   locks, and no lock lacks word from anyone who hasn't signed off.
7. While a device shows SAFE TO WORK, no device can save a new restoration of that circuit, and the isolation
   that it shows follows every restoration of it that any device has saved, whatever crashes, and however
   messages are lost, delayed or repeated. A device may still save a peer's earlier restoration.
8. Only its owner's unlock removes a lock, and word of one lock never counts for a later one.
9. A device does without someone's word exactly when it holds their sign-off. That goes for every lock, old
   or new, and for the rest of the run.
10. A device that holds a sign-off holds every report in its history, whatever crashes, and however messages
    are lost, delayed or repeated.
11. A confirmed isolation names each restoration of its circuit that someone else made, that the device
    held, and that no other isolation or restoration of that circuit that it held follows. An unconfirmed
    one that's whole on the disk overrides them with no warning, so check the switch before entering it again.
12. A comment never hides a declared name, or a step that an editor may show on a line of its own.

## Other rules

### Devices
- Every device is trusted, and has a name of its own. One that has lost any saved entry needs a new name, or
  it may use a report's number again, and the crew may then never agree.
- A report that wasn't confirmed is there after a restart only if it was whole on the disk, so the
  electrician should enter it again.
- A torn save isn't missing evidence. A device that loses power while saving a restoration, its own or a
  peer's, restarts showing the earlier isolation.
- A device won't start if its journal has an unreadable entry, other than a last one with no newline, or if
  it fails to remove that last one. The next restart tries again.

### Scripts and shifts
- Names are compared exactly, so `Oven` isn't `oven`.
- Crashing a device that's down, restarting one that's up, and cutting the link from a device to itself all
  do nothing.
- `crash ann saving` waits for the next save, which may be a save of word, so a refused step leaves it
  pending. `crash ann restarting` waits for a restart that has a torn save to remove, since no other writes.
- A lock that's whole on the disk makes `settle` take 20 seconds, even if it wasn't confirmed.
- `expect oven safe` and `expect oven not_safe` check every device, as the other expectations do.
- In a random shift, every fault ends within 12 reports. A power cut that hasn't struck by then is
  called off.
- With `--locks`, a shift's `--reports` counts its tries to lock and unlock too, and those that are
  refused.

### Known limits
- An offline device goes on showing a circuit as isolated after someone else restores it, and no timeout
  changes that. Only SAFE TO WORK rules it out, and neither replaces testing for dead.
- If the only device that holds a known report never comes back, the others show everything as possibly live
  for good.
- Nobody can remove the locks of a device that never comes back, including any that were put on after signing
  off. Nor can a new lock become safe, unless that device's sign-off got out first.
- Once a whole crew of two or more has signed off, nobody can record a restoration.
- Storage is trusted, so entries have no checksum, though real devices would need one. One flipped bit in a
  restoration's circuit name, or in the journal's last newline, brings the earlier isolation back.
