# Reviews

## 2027-01-06, at 22698d7

**No bug found.** Some gaps that NOTES.md names could hurt a user, and are listed below for the owner.

### What was tried
- 20,000 generated scripts with every kind of fault, locks and sign-offs, crews of 1 to 5, and names with
  quotes, backslashes, keywords and non-ASCII letters. Over half reached SAFE TO WORK. All passed the audit,
  and a separate check of what they printed: no restoration between SAFE TO WORK and the unlock, no number
  used twice, no confirmed report lost, and agreement at the end.
- The 16 given cases, and 3,000 shifts with locks at 70% loss. 200 shifts without locks and 200 with them
  print just what the builds from before locks and from before sign-offs do.
- Scripts that are empty, cut short, doubled or not UTF-8, or have CR LF or a byte order mark. The program
  piped into itself, a full output device, and the ends of the options' and the clock's ranges.
- 100 devices, 20,000 circuits, a 5 MB name, a backlog of 10,000 reports, and a week's wait. The times and
  the memory that README.md gives are about right.

### For the owner to decide
Each of these was seen, and is as README.md or NOTES.md describes. The worst come first. The scripts begin
with `crew ann cy` and `circuits oven lift`, and `;` stands for a new line.

1. **Someone who has signed off can't record that he switched a circuit on** (open question 1), though the
   ticket says that he can still record things.
   `isolate cy oven; wait 2; signoff cy; restore cy oven; wait 10; lock ann oven; show` refuses the
   restoration, and shows Ann SAFE TO WORK at once. That's false if Cy switched the oven on before he tried
   to record it. Once both have signed off, nobody can record a restoration, and the oven stays ISOLATED.
2. **A restoration whose save is torn leaves no doubt behind.**
   `isolate ann oven; wait 2; crash ann saving 99; restore ann oven; restart ann; lock cy oven; wait 10; show`
   shows Cy SAFE TO WORK. Ann saw `not confirmed`. Here and in 1, safety rests on people recording first and
   switching on afterwards, which the program can't enforce.
3. **Signing off with signal isn't enough, and nothing tells Cy when he can leave.**
   - `isolate ann oven; wait 6; signoff cy; offline cy; lock ann oven; wait 3600; show` prints `saved as cy#1`,
     and Ann is still `waiting for cy` an hour later.
   - `isolate ann oven; wait 6; offline cy; isolate cy lift; online cy; signoff cy; wait 1; offline cy;
     wait 3600; isolate ann oven; lock ann oven; show` is worse. The sign-off gets out, but the report before
     it doesn't. Ann shows every circuit as possibly live, and can't lock any, until Cy comes back.
4. **A lock put on after signing off can go home with its owner** (open question 2). After
   `isolate cy oven; signoff cy; lock cy oven; wait 10; offline cy`, Ann can't restore the oven or remove
   the lock.
5. **An offline device shows an old isolation with no warning.** After
   `isolate ann oven; wait 2; offline cy; restore ann oven; wait 3600; show`, Cy still shows ISOLATED. A lock
   of his rightly says NOT SAFE.
6. **Damaged storage can bring an isolation back.** No script can do this, so it was tried in a test of a
   node that had isolated and then restored the oven. It restarted showing ISOLATED after one flipped bit in
   the restoration's circuit name, after one in the last newline, and with the journal five bytes short. In
   the last case it also used the restoration's id again.
7. **A `#` with a space on each side merges names.** With `circuits socket # 1 socket # 2`, the steps
   `restore ann socket # 1; isolate ann socket # 2` end with one row, `socket  ISOLATED`. A comment also
   swallows a step that follows a lone CR. The story does show what was read.
8. **A large crew's day takes about a minute, and quiet hours cost time too.** 20 people who isolate, lock,
   unlock and restore 200 circuits over eight hours take 56 to 68 s. README.md's script of 1,000 locks takes
   39 s, or 75 s if it ends with `wait 28800`, in which nothing changes once the last word is in.

## 2027-01-06, a second look, at 1e59b0b

**No bug found.** This review looked where the one above didn't, and adds four gaps to its eight.

### What was tried
- 3,000 generated scripts against a separate model, which predicted every refusal, report number and line
  of `show`. Crews of 2 to 7 were split again and again into chains, so reports, word and sign-offs had to
  be relayed, with up to 50% loss, crashes and torn saves. Nothing differed.
- Every Unicode character in a device's and a circuit's name, through a lock, a torn save and restarts.
  Each came back unchanged, unless it separates words or is refused. So did names such as `null` and `01`.
- Scripts reached through links, a loop of links, `/dev/stdin`, a slow named pipe, and odd file names.
- 600 random shifts, whose totals of reports and crashes match their stories, and whose outages and clock
  errors end within 12 reports. Each of `--runs 3` prints the same story as its seed does alone.
- Delays of up to an hour, 100% loss, 100% repeats, 500 restarts, a day offline, and a chain of 10 devices.
- Doing what NOTES.md advises after a report that wasn't confirmed.

### For the owner to decide
Each of these was seen, and breaks no stated rule. The worst come first. Scripts are written as above.

9. **Entering an unconfirmed isolation again, as NOTES.md advises, can hide a restoration.** Ann switches
   the oven off, and her save is torn. Cy switches it on, and records that. Ann restarts and enters hers again:
   `crash ann saving 50; isolate ann oven; restore cy oven; restart ann; wait 10; isolate ann oven;
   lock ann oven; wait 10; show`. She's shown SAFE TO WORK on a live circuit, though Cy's restoration was
   confirmed and both devices hold it. An isolation follows what the device held when it was entered, and
   not when the switch was thrown, so any late entry can do this. The line that confirms it doesn't mention
   the restoration. Unlike in 1 and 2, recording before switching on doesn't help. The advice doesn't tell
   her to check the switch again first.
10. **A gap about another circuit withdraws SAFE TO WORK from someone who's already working.**
    `isolate ann oven; lock ann oven; wait 10; show; offline cy; isolate cy lift; online cy; isolate cy lift;
    wait 1; offline cy; wait 3600; show` shows Ann SAFE TO WORK, and then `NOT SAFE (possibly live)` until Cy
    is back, though he has saved her lock and can't restore the oven. It errs on the safe side, but she
    can't tell it from real danger, and isn't told whose report is missing.
11. **Long delays take gigabytes, even in a short shift.** `random --devices 10 --reports 1000` takes 20 MB,
    and 9.4 GB with `--delay 3600`. `random --devices 40` takes 44 MB, and with `--delay 600` it passed
    10 GB in 13 s, where it was stopped. README.md says that sizes have no limit, but its only
    figure for memory is 1.8 GB, for 4,000 reports, and it doesn't mention delay. Running out wasn't tried.
12. **A name may hold an invisible character, so two circuits can look the same.** With `circuits oven oven`,
    where the second ends in a zero-width space (U+200B), restoring that one and isolating the first shows
    both `oven  ISOLATED` and `oven  POSSIBLY LIVE (restored)` on every device. The script has to declare both.
