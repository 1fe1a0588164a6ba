# Notes

## Open questions
1. **What about a restoration that a device has heard nothing of?** An offline device goes on showing
   a circuit as isolated after someone else restores it. The spec allows that, since it speaks of the
   reports that a device knows of, and forbids a timeout, since clock time never settles the question.
   So "isolated" doesn't replace locking off and testing for dead.
2. **Which circuits does a gap affect?** Every circuit, here. A device can't tell what a report that
   it lacks is about, so any circuit may be the one that was restored. If the only device that holds a
   known report never comes back, the others show everything as possibly live for good.
3. **Do two concurrent isolations make a circuit isolated?** Not here, since neither follows the other.
   It takes one more isolation report, from a device that holds both.

## Rules that must always hold
1. A device shows a circuit as isolated only if it holds an isolation report that follows every other
   report it knows of for that circuit.
2. While a device knows of a report that it doesn't hold, it shows nothing as isolated.
3. What a clock says never changes what a device shows.
4. A saved report is never lost or changed, whatever crashes, and however messages are lost, delayed
   or repeated.
5. A device never confirms, sends or shows anything that a crash could make it forget.
6. Once messages flow again, every device holds every saved report, and they all show the same.
