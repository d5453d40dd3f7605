# Reviews

## 2027-01-06, of ab8cadd

**No bug found.** All of this was tried on the built program:
- Damaged, odd and overlong frames, the edges of the tolerance, and timestamps from year 0 to 9999.
- About 40 odd lists (BOM, quotes, line breaks, ragged rows, other encodings) and 20 odd commands.
- Resends, lost and overtaken reports, panel restarts and wrong codes, alone and around retests.
  Forty random walks with commands, resends and `kill -9` agreed with a separate tally.
- 300 copies of a report and 20 retests at once, 400 idle connections, and the output fed back in.
- A data folder that's cut short, damaged, removed, replaced, linked, or opened twice.
- 250,000 reports for one device, and 100,000 devices, each with 50 code pairs. No table took over 2 s.

### For the owner to decide
Each of these was seen, and could hurt a user. None counts as a bug, since it follows README.md or
NOTES.md, or comes from tampering with the data folder. "1110 as 2" is code 1110 with sequence number 2.

A device is shown as passed, with no warning in the results:
1. **A panel restarts, and its new alarm is dropped.** Send 1110 as 1 and 3110 as 2, and a minute later
   1110 as 1 again. The device stays passed while it's in alarm. So it does if the clock was set back, or
   if a panel that numbers everything 0 sends alarm, restore and alarm in one second.
2. **The heading is `Code`.** With `account,zone,label,Code` and 1110 in that column, 1115 and 3115 pass
   the device. The same goes for `code` with a no-break space after it, which can't be seen. Nothing at
   the start says that a column was ignored. Should such a list be refused?
3. **An alarm is refused.** After a pass, 1110 with a timestamp 100 s out gets NAK. That's logged, but
   the row stays passed until the panel sends it again. So it does when the alarm can't be saved.
4. **An old restore comes over 100 numbers late.** Send 1110 as 2, 100 other reports, and then 3110 as 1
   with a new timestamp. It clears the later alarm. With 99 other reports, it doesn't.
5. **Old reports pass a retest.** An alarm and a restore that were made before the retest, and first
   arrive after it, pass attempt 2. So do resends from attempt 1, once their numbers have been reused.
6. **The data folder is tampered with.** Send alarm, restore and alarm, `kill -9` the receiver, and cut
   the last report from `state.1` at a line's end. It starts with the device passed. (After Ctrl-C, it
   refuses to start.) Or move the folder while it runs, and put a copy in its place. Later reports are
   acknowledged and go to the moved one, so a restart lacks them.

A device is left out:

7. **The list has ditto marks.** The lines `1234,2,"` and `1234,3,"` are valid CSV for one device, with a
   line break in its label. Zone 3 has no row, and isn't in the total. Should such a label be refused?

A working device stays unfinished, and tripping it again doesn't help, though a retest would:

8. **A wrong code was never restored.** With the code 1110, send 1115, 1110 and 3110. The note is
   `needs restore 1 x 3115`. This is the open question in NOTES.md.
9. **The panel corrects its clock between an alarm and its restore,** as a NAK tells it to. Send 1110
   stamped 39 s ahead, and 3110 stamped 3 s ahead. The note is `needs restore 1 x 3110`, beside equal
   counts, with no hint why.
10. **The panel restarts between them,** and sends 1110 as 5 and 3110 as 1, having used no number under 5
    in this test. Or **it resends an alarm** ten minutes late, with a new timestamp, after its restore.
    In both cases the note gives a hint.
