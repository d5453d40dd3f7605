# Notes

## Open questions
The standard wasn't at hand, so the framing is written from memory and hasn't met a real panel.

- **What is an activation's "own restore"?** We take the strictest reading: a later report from the
  same account and zone, with the restore code paired to that activation's code, and used for no
  other activation. So a panel that sends two alarms and one restore leaves the device unfinished.
- **Does a frame with no timestamp count?** DC-09 allows one, but it can't be shown to be within the
  tolerance. We refuse it unless the inspector says otherwise.
- **What is a repeat?** A panel may put a new timestamp on a resend, and uses its sequence numbers
  again after 9999 or a restart, so no rule can always tell a resend from a new event.

## Rules that must always hold
1. A device never passes unless it has activated, and each activation has a later restore of its own.
2. A frame with a bad length or checksum, or a timestamp outside the tolerance, is never evidence.
3. A resent report is acknowledged again, and counted once.
4. A report that was acknowledged is never lost, even if the receiver crashes.
5. A report counts only for its own account and zone.
6. Every listed device is in the results, and so is every unlisted one that activated or restored.
