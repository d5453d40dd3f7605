# Reviews

## 2027-01-06, of ab8cadd

**No bug found.** All of this was tried on the built program:
- Damaged, odd and overlong frames, the edges of the tolerance, and timestamps from year 0 to 9999.
- About 40 odd lists (BOM, quotes, line breaks, ragged rows, other encodings) and 20 odd commands.
- Resends, lost and overtaken reports, panel restarts and wrong codes, alone and around retests.
  Forty random walks with commands, resends and `kill -9` agreed with a separate tally.
- 300 copies of a report and 20 retests at once, 400 idle connections, and the output fed back in.
- A data folder that's cut short, damaged, removed, replaced, linked, or opened twice.
- 250,000 reports for one device, and 100,000 devices, each with 50 code pairs. No table took over 2 s.

### For the owner to decide
Each of these was seen, and could hurt a user. None counts as a bug, since it follows README.md or
NOTES.md, or comes from tampering with the data folder. "1110 as 2" is code 1110 with sequence number 2.

A device is shown as passed, with no warning in the results:
1. **A panel restarts, and its new alarm is dropped.** Send 1110 as 1 and 3110 as 2, and a minute later
   1110 as 1 again. The device stays passed while it's in alarm. So it does if the clock was set back, or
   if a panel that numbers everything 0 sends alarm, restore and alarm in one second.
2. **The heading is `Code`.** With `account,zone,label,Code` and 1110 in that column, 1115 and 3115 pass
   the device. The same goes for `code` with a no-break space after it, which can't be seen. Nothing at
   the start says that a column was ignored. Should such a list be refused?
3. **An alarm is refused.** After a pass, 1110 with a timestamp 100 s out gets NAK. That's logged, but
   the row stays passed until the panel sends it again. So it does when the alarm can't be saved.
4. **An old restore comes over 100 numbers late.** Send 1110 as 2, 100 other reports, and then 3110 as 1
   with a new timestamp. It clears the later alarm. With 99 other reports, it doesn't.
5. **Old reports pass a retest.** An alarm and a restore that were made before the retest, and first
   arrive after it, pass attempt 2. So do resends from attempt 1, once their numbers have been reused.
6. **The data folder is tampered with.** Send alarm, restore and alarm, `kill -9` the receiver, and cut
   the last report from `state.1` at a line's end. It starts with the device passed. (After Ctrl-C, it
   refuses to start.) Or move the folder while it runs, and put a copy in its place. Later reports are
   acknowledged and go to the moved one, so a restart lacks them.

A device is left out:

7. **The list has ditto marks.** The lines `1234,2,"` and `1234,3,"` are valid CSV for one device, with a
   line break in its label. Zone 3 has no row, and isn't in the total. Should such a label be refused?

A working device stays unfinished, and tripping it again doesn't help, though a retest would:

8. **A wrong code was never restored.** With the code 1110, send 1115, 1110 and 3110. The note is
   `needs restore 1 x 3115`. This is the open question in NOTES.md.
9. **The panel corrects its clock between an alarm and its restore,** as a NAK tells it to. Send 1110
   stamped 39 s ahead, and 3110 stamped 3 s ahead. The note is `needs restore 1 x 3110`, beside equal
   counts, with no hint why.
10. **The panel restarts between them,** and sends 1110 as 5 and 3110 as 1, having used no number under 5
    in this test. Or **it resends an alarm** ten minutes late, with a new timestamp, after its restore.
    In both cases the note gives a hint.

## 2027-01-06, of a105571

**Two bugs found.** This review looked where the one above didn't, and tried these on the built program:
- Every history of up to four alarms and restores, in every order of arrival, timestamp and number
  (9,522), against a separate search for each alarm's own restore.
- Bytes that aren't UTF-8 in a good frame, two partitions or lines, and timed reports among untimed ones.
- Data folders from each of the three earlier saved layouts, with resends and a retest after the
  upgrade, and then opened by the old build again, which refuses them.
- `stet release`, and 24 stops of its build by four signals, while 20 panels filled the folder. No
  acknowledged report was lost or doubled, and each final table was the same as the next start's.
- Writes that fail and then work again, ports that clash, a data folder that holds other files or
  another data folder, odd options, another time zone, and a dozen more odd lists.
- Slow readers, an output that nobody reads, and labels that make a table of 300 MB (1.2 s).

### Bugs
1. **A restore that had nothing to restore lets a device pass while it's in alarm.**
   - Input: for one zone, send 3110 as 50, then 1110 as 2, and then 3110 as 1, each stamped with the
     time that it's sent. A panel could send that if it restores, restarts, restores as 1 (lost on the
     way), alarms as 2, and then resends 1. It takes all of that, so it will be rare.
   - Right answer: unfinished, `needs restore 1 x 3110`. NOTES.md says that a restore "has to follow its
     activation by arrival, by timestamp and by sequence number", and neither does. 50 arrived and was
     stamped before the alarm, and 1 is numbered before it. It also says that a restore with nothing to
     restore "is ignored", and without 3110 as 50 the program does say unfinished.
   - What it did: `passed`, with 1 activation, 2 restores and no note, in the table and the record. It
     also passes attempt 2 after 1110 as 49, a retest and those three reports.
   - Of the 9,522 histories, 373 passed with an alarm that had no restore of its own that was later in
     all three ways. None was wrongly held back.
2. **A good frame gets no reply if its text isn't UTF-8.**
   - Input: this, between LF and CR, where `\xE9` is the one byte that's é in Latin-1:
     `69BA0044"ADM-CID"0001L0#1234[#1234|1110 01 001][IEntr\xE9e]_10:07:42,01-06-2027`.
   - Right answer: `"DUH"0001L0#1234[]`. Its length, checksum and header are right, and README.md gives
     DUH for extended data, another format or an unreadable payload. With `Entree`, or `Entrée` in
     UTF-8, it gets DUH. A panel that hears nothing takes the frame for lost, and sends it again.
   - What it did: no reply, and the log says `its header can't be read`, which isn't so. The same goes
     for that byte in an ADM-CID payload, and in `"SIA-DCS"0001L0#1234[#1234|Nri1/FA001^Entr\xE9e^]`.

### For the owner to decide
These were seen too, and go on from the ten above. Each follows README.md, NOTES.md or the server library.

A device is shown as passed, with no warning in the results:

11. **Two partitions use the same zone number.** 1110 from partition 01 and 3110 from partition 02 pass
    zone 1. The list can't tell the two apart, and README.md doesn't warn of it.
12. **Two panels share an account, on different lines.** 1110 on `L1` and 3110 on `L2` pass the zone.
    And after 1110 as 1 and 3110 as 2 on `L1`, 1110 as 1 on `L2` is dropped as a repeat.
13. **An alarm has extended data.** After a pass, it gets DUH, and is only logged. Unlike NAK in gap 3,
    that doesn't ask the panel to send it again.
14. **A retest leaves another alarm on.** Send 1115, retest, and send 1110 and 3110. The row says only
    `attempt 2`, though 1115 was never restored. The record does have attempt 1 as unfinished.

The results mislead in some other way:

15. **An alarm is overtaken by its own restore.** Send 3110 as 2, and then 1110 as 1 with its earlier
    timestamp. The device stays unfinished even after a clean second trip, so it needs a retest.
16. **A user's number is taken for a zone.** An opening by user 1 (1401 for 001) moves zone 1's
    LAST HEARD, and one by user 2 gives a silent zone 2 the note `sent only other codes, last 1401`.
17. **A large table or record can be cut short.** With 100,000 devices, a reader that paused for 100 s
    got 128,000 bytes and a reset. With 3,000 it got them all, unless it sent a second line 4 s after
    `record`. The reset is the only sign, since the record has no total or last line to check.
