# Notes

## Open questions
1. **Should a restoration still be named once an unconfirmed isolation has overridden it?** After
   `restore cy oven; wait 10; crash ann saving 100; isolate ann oven; restart ann; isolate ann oven`, Ann is
   never told of cy#1. Her first isolation is whole on the disk but isn't confirmed, so it names nothing. It
   follows cy#1, so by rule 12 her second doesn't name that either. Only checking the switch protects her.

## Rules that must always hold
1. A device shows a circuit as isolated only if it holds an isolation report that follows every other
   isolation and restoration it knows of for that circuit. Locks, unlocks and sign-offs say nothing about
   power.
2. While a device knows of a report that it doesn't hold, it shows nothing as isolated.
3. What a clock says never changes what a device shows.
4. A saved report, which may be a lock, an unlock or a sign-off, is never lost or changed, whatever crashes,
   and however messages are lost, delayed or repeated.
5. A device never confirms, sends or shows anything that a crash could make it forget. That includes word
   that a device has saved a lock.
6. Once messages flow again, every device holds every saved report, they all show the same statuses and
   locks, and no lock lacks word from anyone who hasn't signed off.
7. No id ever stands for two different reports, even after a crash.
8. While a device shows SAFE TO WORK, no device can save a restoration of that circuit, and the isolation
   that it shows follows every restoration of it that any device has saved, whatever crashes, and however
   messages are lost, delayed or repeated.
9. Only its owner's unlock removes a lock, and word of one lock never counts for a later one.
10. A script with no locks, or a shift without `--locks`, prints just what it did before there were locks,
    for the same seed. So it sends the same messages, and saves the same bytes, since a power cut keeps a
    percentage of them. Likewise, a script with no sign-off, or any shift, prints just what it did before
    there were sign-offs. The exceptions are rule 12's warning and the errors for a bad script.
11. A device does without someone's word exactly when it holds their sign-off. That goes for every lock, old
    or new, and for the rest of the run.
12. A confirmed isolation names each restoration of its circuit that someone else made, that the device
    held, and that no other isolation or restoration of that circuit that it held follows.
13. A comment never hides a declared name, or a step that an editor may show on a line of its own.
14. A device that holds a sign-off holds every report in its history, whatever crashes, and however messages
    are lost, delayed or repeated.

## Other rules
- A device has "seen" the reports that it holds. One that it has only heard of isn't in the history of
  a report that it writes, so the two are concurrent.
- A report that wasn't confirmed may or may not be there after a restart. The electrician should
  enter it again, but should check the switch before entering an isolation late or again, and shouldn't
  switch a circuit on until the restoration is confirmed.
- A device whose save fails shows every circuit as possibly live, and does nothing until it restarts.
- A device won't start if its journal has an unreadable entry, other than a last one with no newline.
- Nor will it start if it fails to remove that last one. The next restart tries again.
- Names are compared exactly, so `Oven` isn't `oven`. A script has to declare its devices and circuits.
- Every device is trusted, and has a name of its own. One whose storage was wiped needs a new name, or
  it would use its report numbers again.
- In a script, crashing a device that's down or restarting one that's up does nothing.
- Nor does cutting the link from a device to itself.
- `crash ann restarting` waits for a restart that has a torn save to remove, since no other writes.
- In a random shift, every fault ends within 12 reports. A power cut that hasn't struck by then is
  called off.
- A gap casts doubt on every circuit, since a device can't tell what a report that it lacks is about.
- Two concurrent isolations don't make a circuit isolated. It takes one more, from a device that holds
  both.
- A torn save isn't missing evidence. A device that loses power while saving a restoration, its own or a
  peer's, restarts showing the earlier isolation.
- A refused step leaves a pending `crash ann saving` for the next save, which may be a save of word.
- A lock that's whole on the disk counts as saved, for the length of `settle` too, even if it wasn't
  confirmed.
- `expect oven safe` and `expect oven not_safe` check every device, as the other expectations do.
- With `--locks`, a shift's `--reports` counts its tries to lock and unlock too, and those that are
  refused.
- Rule 8 forbids making a new restoration. A device still saves a peer's earlier one while someone is shown
  SAFE TO WORK, and the isolation that's shown already follows it.
- Once a whole crew of two or more has signed off, nobody can record a restoration.
- Someone may put on a lock after signing off. If he then goes home, nobody can take it off.
- If a device that has signed off also has a lock on the circuit, a restoration is refused for the lock.
- Known limit: an offline device goes on showing a circuit as isolated after someone else restores it, and
  no timeout changes that. Only SAFE TO WORK rules it out, and neither replaces testing for dead.
- Known limit: if the only device that holds a known report never comes back, the others show everything
  as possibly live for good. Nor can a lost device's locks be removed, or a new lock become safe, unless
  its sign-off got out first.
- Known limit: storage is trusted, so entries have no checksum. One flipped bit in a restoration's circuit
  name, or in the journal's last newline, brings the earlier isolation back. A device that loses a saved
  entry of its own uses that report's number again, and the crew may then never agree. Real devices would
  need checksums, and a new name after any loss.
