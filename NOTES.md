# Notes

## Open questions
The standard wasn't at hand, so the framing is written from memory and hasn't met a real panel.

- **What is an activation's "own restore"?** We take the strictest reading: a later report from the
  same account and zone, with the restore code paired to that activation's code, and used for no
  other activation. So a panel that sends two alarms and one restore leaves the device unfinished.
- **Does a frame with no timestamp count?** DC-09 allows one, but it can't be shown to be within the
  tolerance. We refuse it unless the inspector says otherwise.
- **What is a repeat?** A panel may put a new timestamp on a resend, and uses its sequence numbers
  again after 9999 or a restart, so no rule can always tell a resend from a new event. Ours is
  below, and errs both ways:
  - **It can pass a device that's in alarm, with no warning.** Alarm 1, restore 2, a restart, and a
    new alarm 1 within five minutes look like a resend, so the new alarm is dropped. That's so even if
    the panel's other numbers show the restart. A new event with an old one's number is also dropped
    if it's the panel's very next report, or if its timestamp is no later, as after the clock is set back.
  - It counts a resend twice if that has a new timestamp (or none) and comes over five minutes late,
    from a panel that sent other reports meanwhile. If it's an alarm, the device stays unfinished.

  Without the five minutes, the restart's alarm would count, but so would prompt resends of that kind.
  Which matters more depends on whether your panels resend a report after sending later ones.
- **Should a report that may be such a late resend clear an alarm?** It looks just like a new event
  from a restarted panel. We take the safer reading, that a device has to pass both with and without
  it. So a real restore leaves a new alarm unfinished if a restarted panel happens to give it the
  number that it last gave the same restore.
- **Should a restore that's numbered before its alarm clear it?** It's either an old restore that was
  lost and then resent, or a new one from a panel that has restarted. We take the safer reading for up
  to 100 numbers back. So an old restore from further back can pass a device that's in alarm. And a
  real one doesn't clear its alarm if the panel restarts between them, and goes back to a number
  within those 100 that we haven't seen it use.
- **Should the inspector be able to test one device afresh?** One that's owed a restore stays
  unfinished however often it's tripped and restored again, and the only way out is a new data folder.
  That can befall a good device, if its alarm is lost and then resent after its restore, or if the
  panel's clock is set back between the two.

## Rules that must always hold
1. A device never passes unless it has activated, and each activation has a later restore of its own.
2. A frame with a bad length or checksum, or a timestamp outside the tolerance, is never evidence.
3. A resent report is acknowledged again, and counted once. If it's too late to be told from a new
   event, it still never clears an alarm that was surely new.
4. A report that was acknowledged is never lost, even if the receiver crashes.
5. A report counts only for its own account and zone.
6. Every listed device is in the results, and so is every unlisted one that activated or restored.

## Other rules
- A report can be a repeat only if its account, sequence number, code, partition and zone match an
  earlier one's. The connection, receiver and line don't matter. It's then a repeat if any of these holds:
  - Its timestamp is no later than that of the newest copy.
  - None of the panel's other reports has been counted since.
  - It's within five minutes of the newest copy, the panel has sent under 5,000 reports since, and
    none of those had the same number.
- Outside the tolerance, it's a repeat only if it has the newest copy's own timestamp. Any other gets
  NAK, since it may be a new event from a panel that has restarted with the wrong time.
- A matching report that isn't a repeat is counted. Unless the panel has since given its number to a
  different event, it's marked as a possible resend, and the device's row says so while a restore is
  owed. Reports that were saved before there was such a mark don't have it.
- A restore has to follow its activation by arrival, by timestamp and by sequence number. Where two
  reports have the same timestamp or number, that order takes them as they arrived.
- A number up to 100 behind the panel's furthest, counting round 9999, is an earlier report's, unless
  the panel had just used it for a different event, which shows a restart. Any other number is a later
  report's. Reports that were saved before numbers were kept are taken as they arrived.
- With `--allow-untimed`, a report with no timestamp is given the time that it arrived.
- A restore with nothing to restore is ignored. It isn't kept for a later activation.
- A device that has passed goes back to unfinished if it activates again.
- The partition plays no part in identifying a device.
- An account's case doesn't matter, but its leading zeros do.
- A report with a code that the inspector didn't give is acknowledged and saved, and affects no status.
- It won't start if the list is empty or has a device twice, a code is used twice, or the tolerance
  is under a second.
- A data folder holds 250,000 reports. After that, new ones get no reply and the results say FULL.
- A bad frame leaves the connection open. It's closed after 8,208 bytes with no CR, 30 s spent on one
  frame, or an hour of silence.
- When the machine is busy, a panel that connects waits its turn, however long that takes.
- Up to eight readers can fetch the results at once.
