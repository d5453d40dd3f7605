# Notes

## Rules that must always hold
1. A device never passes unless it has activated in its current attempt, and each activation in that
   attempt has a restore of its own. That restore has the paired code, is used for no other activation,
   and follows this one by arrival, timestamp and number, all at once.
2. A frame with a bad length or checksum, or a timestamp outside the tolerance, is never evidence.
3. A resent report is acknowledged again, and counted once. If it's too late to be told from a new
   event, it still never clears an alarm that was surely new.
4. A report that was acknowledged is never lost, even if the receiver crashes.
5. A report counts only for its own account and zone.
6. Every listed device is in the results, and so is every unlisted one that activated or restored.
7. After a retest, a device passes only on a new activation. No report counted before the retest, nor
   a repeat or marked resend of one, can earn that pass.
8. No command loses a report, alters an earlier attempt, affects another device or makes a device pass.
9. A command that was answered `ok` survives a crash, and one that was refused changes nothing.
10. A device with a code never passes on other codes alone.
11. If the receiver starts, every device line in the list has a row, and no headed column is ignored
    without the inspector's being told.
12. A data folder from an earlier version opens, with all its reports and attempts.

## Other rules
### Reports
- A report can be a repeat only if its account, sequence number, code, partition and zone match an
  earlier one's. The connection, receiver and line don't matter. Inside the tolerance, it's then a
  repeat if any of these holds:
  - Its timestamp is no later than that of the newest copy.
  - None of the panel's other reports has been counted since.
  - It's within five minutes of the newest copy, the panel has sent under 5,000 reports since, and
    none of those had the same number.

  Otherwise it's counted, and is marked as a possible resend unless the panel has since given its
  number to a different event.
- A number up to 100 behind the panel's furthest, counting round 9999, is an earlier report's, unless
  the panel had just used it for a different event, which shows a restart. Any other number is a later
  report's. Where two reports have the same timestamp or number, that order takes them as they arrived.
- Reports from a version that saved no marks are unmarked, and those from one that saved no numbers are
  taken as they arrived.
- With `--allow-untimed`, a report with no timestamp is given the time that it arrived.
- A report with a code that the inspector didn't give is acknowledged and saved, and affects no status.

### Devices
- An account's case doesn't matter, but its leading zeros do.
- Each pair of codes is matched by itself, so reports with other codes can't make it miss a pairing. A
  restore with nothing to restore is ignored, and isn't kept for a later activation.
- If a device has a code, and every activation with that code is marked as a possible resend, it
  `needs a new activation`, whatever other codes it has sent. A wrong code that has been restored doesn't
  hold it back, or take away its pass. `expected 1110, sent 1115` takes in marked activations too. It
  names the last to arrive, and goes as soon as the attempt has one with the device's code.

### Starting
- The receiver won't start if the list is empty or has a device twice, `--codes` uses a code twice, or
  the tolerance is under a second.
- A device's code is written as four digits. Spaces around a cell don't matter.
- A line break in a cell is a CR or an LF, and a heading is a cell too.
- Ignored columns may have the same heading, which is then named once for each.

### Connections
- A bad frame leaves the connection open. It's closed after 8,208 bytes with no CR, 30 s spent on one
  frame, or an hour of silence.
- When the machine is busy, a panel that connects waits its turn, however long that takes.
- Up to eight readers can fetch the results at once.

### Commands
- A command's name is in lower case. Any number of spaces can come before, between and after its words.
- A reason is UTF-8. It's trimmed of any Unicode white space, and its characters are code points.
- A line that has no line ending, or is over 1 MiB, is a bad command. Any line after the first is ignored.
- No command takes a skip back.
- A command that may or may not have been saved, as when a sync fails, is logged.
- Commands use none of a data folder's room for reports.
