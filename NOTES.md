# Notes

## Open questions
The standard wasn't at hand, so the framing is written from memory and hasn't met a real panel.

## Rules that must always hold
1. A device never passes unless it has activated in its current attempt, and each activation in that
   attempt has a restore of its own that follows it by arrival, timestamp and number, all at once.
2. A frame with a bad length or checksum, or a timestamp outside the tolerance, is never evidence.
3. A resent report is acknowledged again, and counted once. If it's too late to be told from a new
   event, it still never clears an alarm that was surely new.
4. A report that was acknowledged is never lost, even if the receiver crashes.
5. A report counts only for its own account and zone.
6. Every listed device is in the results, and so is every unlisted one that activated or restored.
7. After a retest, a device passes only on a new activation. No report counted before the retest, nor
   a repeat or marked resend of one, can earn that pass.
8. No command loses a report, alters an earlier attempt, affects another device or makes a device pass.
9. A command that was answered `ok` survives a crash, and one that was refused changes nothing.
10. A device with a code never passes on other codes alone. One with no code can pass on any given code.
11. If the receiver starts, every device line in the list has a row, and no headed column is ignored
    without the inspector's being told.
12. A data folder from an earlier version still opens, with all its reports and attempts.

## Other rules
- An activation's own restore is a later report from the same account and zone, with the restore code
  paired to that activation's code, and used for no other activation. So two alarms and one restore
  leave a device unfinished until it's restored again or retested.
- A report can be a repeat only if its account, sequence number, code, partition and zone match an
  earlier one's. The connection, receiver and line don't matter. It's then a repeat if any of these holds:
  - Its timestamp is no later than that of the newest copy.
  - None of the panel's other reports has been counted since.
  - It's within five minutes of the newest copy, the panel has sent under 5,000 reports since, and
    none of those had the same number.
- So a new event with an old one's number can be dropped as a repeat, after the panel restarts or its
  clock is set back. And a resend with a new timestamp is counted twice if it comes over five minutes
  late, from a panel that sent other reports meanwhile.
- Outside the tolerance, it's a repeat only if it has the newest copy's own timestamp. Any other gets
  NAK, since it may be a new event from a panel that has restarted with the wrong time.
- A matching report that isn't a repeat is counted. Unless the panel has since given its number to a
  different event, it's marked as a possible resend, and the device's row says so while a restore is
  owed. A device has to pass both with and without the marked reports. Reports that were saved before
  there was such a mark don't have it.
- Where two reports have the same timestamp or number, that order takes them as they arrived.
- Each pair of codes is matched by itself. Reports with other codes can't make it miss a pairing.
- A number up to 100 behind the panel's furthest, counting round 9999, is an earlier report's, unless
  the panel had just used it for a different event, which shows a restart. Any other number is a later
  report's. Reports that were saved before numbers were kept are taken as they arrived.
- With `--allow-untimed`, a report with no timestamp is given the time that it arrived.
- A restore with nothing to restore is ignored. It isn't kept for a later activation.
- A device that has passed goes back to unfinished if it activates again.
- A device with a code needs an activation with that code that isn't marked as a possible resend. If all
  that have its code are marked, it `needs a new activation`, whatever other codes it has sent.
- A wrong code needs its own restore. After that it doesn't hold a device back, or take away its pass.
- `expected 1110, sent 1115` takes in marked activations too. It names the last to arrive, and goes as
  soon as the attempt has one with the device's code.
- The partition plays no part in identifying a device.
- An account's case doesn't matter, but its leading zeros do.
- A report with a code that the inspector didn't give is acknowledged and saved, and affects no status.
- It won't start if the list is empty or has a device twice, a code is used twice, or the tolerance
  is under a second. Nor will it if a device's code is neither blank nor a given activation code,
  written as four digits. Spaces around the cell don't matter.
- A line break in a cell is a CR or an LF, and a heading is a cell too.
- Ignored columns may have the same heading, which is then named once for each.
- A data folder holds 250,000 reports. After that, new ones get no reply and the results say FULL.
- A bad frame leaves the connection open. It's closed after 8,208 bytes with no CR, 30 s spent on one
  frame, or an hour of silence.
- When the machine is busy, a panel that connects waits its turn, however long that takes.
- Up to eight readers can fetch the results at once.
- A command's name is in lower case. Any number of spaces can come before, between and after its words.
- A reason is UTF-8. It's trimmed of any Unicode white space, and its characters are code points.
- A line that has no line ending, or is over 1 MiB, is a bad command. Any line after the first is ignored.
- A skipped device is a silent one with a mark on it, so it can't be retested. Tripping it ends the
  skip, and no command takes one back.
- A command that may or may not have been saved, as when a sync fails, is logged and gets no answer.
- Commands use none of a data folder's room for reports.
