# Alarm walk test receiver

A TCP server that receives an alarm panel's unencrypted ANSI/SIA DC-09 reports, and shows which
devices on an inspector's list have been tripped and have returned to normal.

## Running it

Build it with `stet release`, which writes out/main. List the devices as CSV (the labels are
optional), and give each activation code with its restore code:

```sh
cat > devices.csv <<END
account,zone,label
1234,1,Lobby smoke
1234,2,Stair pull station
1234,3,Attic heat
END
out/main --listen 127.0.0.1:9000 --results-port 9001 --devices devices.csv --data data \
  --codes 1110:3110 --codes 1115:3115 --allow-untimed
```

The headings `account`, `zone`, `label` and `code` are read in any case, with any white space around
them. If two columns have the same one of those, the receiver exits with 2. Any other column is ignored,
and named on standard error at the start unless its heading is blank.

No cell may have a line break, which is what two ditto marks (`"`) make of the lines between them. The
receiver names the line where that row begins, and exits with 2.

To try it with no panel, send three reports from another terminal, in bash, and read the results:

```sh
printf '\n%s\r' '744B0027"ADM-CID"0001L0#1234[#1234|1110 01 001]' \
  '74B30027"ADM-CID"0002L0#1234[#1234|3110 01 001]' \
  '918B0027"ADM-CID"0003L0#1234[#1234|1115 01 002]' > frames
exec 3<> /dev/tcp/127.0.0.1/9000; cat frames >&3; sleep 1; exec 3>&-
cat < /dev/tcp/127.0.0.1/9001
```

```
1 of 3 passed, 1 unfinished, 1 silent, 0 unlisted

STATUS      ACCOUNT  ZONE  LABEL               ACTIVATIONS  RESTORES  LAST HEARD            NOTE
unfinished  1234     002   Stair pull station  1            0         2027-01-06T12:00:00Z  needs restore 1 x 3115
silent      1234     003   Attic heat          0            0         -
passed      1234     001   Lobby smoke         1            1         2027-01-06T12:00:00Z
```

| Status | The device |
|-|-|
| passed | has activated, and each activation has had a later restore of its own |
| unfinished | is owed a restore, has restored without activating, or has only activations that may be resends or have the wrong code |
| silent | has sent none of the given codes |
| unlisted | has sent one of them, but isn't on the list |
| skipped | is silent, and you've marked it as not tested |

One and the same restore has to follow an activation by arrival, by timestamp and by sequence number.
**If an attempt's timestamps and numbers both disagree with its order of arrival, it may stay unfinished
though each activation has such a restore.** Each restore is then tried only on the waiting activation
that's numbered nearest before it, and is ignored if it's stamped earlier than that one.

When a restore is owed, the note ends with the first of these hints that applies. **If any of them won't
clear, retest the device,** since tripping it again leaves the earlier activation owed.

| Hint | One of that row's reports |
|-|-|
| `(a report may be a resend)` | came too late to be told from a new event |
| `(its reports are numbered out of order)` | is numbered before one that arrived earlier |
| `(its reports are stamped out of order)` | is stamped before one that arrived earlier, as when a panel corrects its clock |

For a real panel:
- Listen on an address that it can reach, such as `:9000`. Unencrypted DC-09 has no sign-in, so
  anyone who can reach that port can forge a report. The results port is for this machine only.
- Leave out `--allow-untimed`, unless the panel sends no timestamps. A timestamp may be 40 s from
  this machine's clock, either way, or as much as `--tolerance 2m` says.
- **Use a new `--data` folder for each test.** Starting on an old one continues that test, and judges
  its reports by the list and codes that you give now, so you can correct those partway through.
- Each report is printed as it arrives, and each refused frame is logged with the reason. Ctrl-C
  prints the final results.
- **A restarted panel's alarm can be mistaken for a resend, leaving the device passed** while it's in
  alarm, with no warning. That can happen if the panel gives it the same sequence number as that
  device's earlier alarm, within five minutes or after its clock is set back. So if a panel restarts,
  check on the panel itself that nothing is in alarm.

## Saying which code a device should send

Any given pair of codes passes a device, unless the list has a `code` for it. That column is optional:

```
account,zone,label,code
1234,1,Lobby smoke,1110
1234,2,Stair pull station,1115
1234,3,Attic heat,
```

A cell is blank, or has one of the activation codes in `--codes`. With anything else, the receiver names
the device and exits with 2.

- A device with a code passes only on an activation with that code. If it has activated only with
  others, it's unfinished, and its note names the last: `expected 1110, sent 1115`.
- Once the panel is put right, just trip the device again. **The wrong activation still needs its own
  restore,** so let the panel send that before you reprogram it, or else retest the device.
- The counts and times take in all of the given codes. A device that has sent any of them isn't silent.

## Retesting, skipping and the record

Add `--control-port 9002`, which is for this machine only, and has no sign-in for its users. Each
connection sends one line, gets the answer and is closed. In bash:

```sh
ask() { { echo "$*" >&3; cat <&3; } 3<> /dev/tcp/127.0.0.1/9002; }
ask retest 1234 2 Replaced the switch   # ok: attempt 2
ask skip 1234 3 Room locked             # ok: skipped
ask record > record.csv
```

- **`retest ACCOUNT ZONE REASON`** begins a device's next attempt. Its row is then judged on that
  attempt alone, so it needs a new activation, and its note begins `attempt N`.
- **`skip ACCOUNT ZONE REASON`** marks a silent device as not tested, until it sends one of the given
  codes. Skipping again replaces the reason.
- **`record`** gives CSV with a row for each attempt of each listed device, and then one for each
  unlisted device. A full data folder adds the FULL warning as a last row. Cells are exactly as they
  were given, so import them into a spreadsheet as text, or it may drop zeros or run one as a formula.

A reason has 1 to 200 characters, and no control characters. A refused command changes nothing, and
gets the first of these that applies:

| Answer | For |
|-|-|
| `error: bad command` | a line that isn't one of those three |
| `error: not listed` | a device that isn't on the list |
| `error: full` | a retest or skip once the data folder is full |
| `error: nothing to retest` | retesting a silent or skipped device |
| `error: not silent` | skipping a passed or unfinished one |
| `error: too many attempts` | retesting in attempt 99 |
| `error: not saved` | a command that couldn't be saved, as on a full disk |

A command that gets no answer may or may not have been saved, so look at the record.

**A report belongs to the attempt during which it's counted, even if it was made earlier.** So an alarm
and a restore that first arrive after a retest can pass the device. Let the panel send all that it's
holding before you retest. A repeat is still a repeat.

After a restart, with or without the option, every attempt is judged by the list and codes given then.
A device that's dropped from the list is unlisted, with all its reports as attempt 1, until you list
it again.

## What it assumes of the protocol

The standard wasn't at hand, so the framing was written from memory, and hasn't been tried against a
real panel. The receiver expects each frame to look like this:

    <LF><CRC><0LLL>"ADM-CID"<seq>[R<receiver>]L<line>#<account>[#<account>|QEEE GG ZZZ]_HH:MM:SS,MM-DD-YYYY<CR>

- The checksum is CRC-16/ARC. It and the length are four hexadecimal digits each, and cover all from
  the first `"` up to the CR.
- The sequence number is four decimal digits. The receiver (optional) and the line are 1 to 6
  hexadecimal digits, and the account is 3 to 16. The timestamp is in UTC.
- The one payload format is ADM-CID (Contact ID), whose own `#account|` is optional. A code is the
  qualifier and event `QEEE`, `GG` is the partition and `ZZZ` the zone.
- A byte that isn't UTF-8 is treated like any other character outside ASCII, such as `é`.

| A frame with | Gets |
|-|-|
| a report, or a repeat of one | `"ACK"`, once the report is on disk |
| the newest copy of a counted report, sent again however late | `"ACK"` |
| a link test (`"NULL"`) | `"ACK"` |
| any other timestamp that's unreadable or outside the tolerance, or a report with none | `"NAK"`, with the right time |
| encryption, extended data, another format, or a payload that's unreadable or names another account | `"DUH"` |
| a bad length, checksum or header | no reply |

NOTES.md has the rule that tells a repeat from a new event.

## What's proved, and what's tested

Two reports *match* if they have the same account, sequence number, code, partition and zone. A report
that matches an earlier one may be a *repeat*, which isn't counted again. If it comes too late to be
sure of that, it's counted as a *possible resend*.

These rules are proved, assuming that Stet's storage library works as it says:
- **Frames.** A frame with a bad length or checksum is refused, with no reply. A readable report with a
  timestamp is accepted exactly when that's inside the tolerance, and keeps its own account, number,
  event and time. Computing the CRC, reading the fields and wording the replies are only tested.
- **Acknowledgments.** An accepted report gets its ACK exactly when it has been saved or is a repeat, and
  before the next frame is read. So it gets none if saving fails, or if it's new and the data folder is
  full. A report from outside the tolerance is never saved. Until the folder is full, it gets an ACK
  exactly when it matches a counted report and has the timestamp of that report's newest copy.
- **Filing.** A counted report is added to the current attempt of its own device, with its code and time.
  No other attempt or device changes, and a repeat adds nothing. No saved report is ever changed or
  removed.
- **New reports.** A report that matches no earlier one is never taken for a repeat or a possible resend.
- **Resends.** An accepted report that matches a counted one is a repeat in each of these cases.
  Otherwise, if it's counted, it's counted as a possible resend.
  - Its timestamp is no later.
  - Its panel has sent nothing else since.
  - Its timestamp is at most five minutes later, and its panel has sent under 5,000 reports since.
- **Verdicts.** An attempt is silent exactly when it has none of the given codes. It's passed only if
  both of these hold. It always is then, unless its timestamps and numbers are both out of order.
  - It has an activation that isn't a possible resend, with the device's code if the list gives one.
  - Every activation, with any given code, has a restore of its own that's later by arrival, by
    timestamp and in the order that the panel made them, all at once. That has to be so both with and
    without the possible resends. Working out the panel's order from its sequence numbers is only tested.
- **Commands.** A retest or skip loses no report, moves none to another attempt, and has no effect on
  what's a repeat. It changes no other device, and no attempt that had already ended. It gets the first
  refusal that applies, from `not listed` to `too many attempts`, and then changes nothing. Otherwise it
  leaves its device silent or skipped, and the answer is `ok` only once that's saved. Reading the
  command, wording and sending its answer, and `not saved` are only tested. So is keeping a retest's
  reason through the next retest or skip.
- **Retests.** After a retest, a device passes only if it sends an activation, with its code if it has
  one, and a restore for it. Resends of counted reports never pass it by themselves.
- **The table.** Every listed device has a row, with its account, its zone and the verdict on its current
  attempt. A silent device that you've skipped says "skipped". Any other device that has activated or
  restored has a row that says "unlisted". The other columns, the layout as text, and that no device has
  two rows are only tested.

**What's said of resends, here and after a retest, is proved only until a panel gives the same sequence
number to a different event,** as it may after a restart. Then a resend can count as a new report. And a
new report that matches an old one can be dropped as a repeat. NOTES.md has those cases.

The rest is only tested:
- The table's summary line and its hints, and all of the CSV record, including its statuses.
- Reading the list, including that no device line is dropped and that ignored columns are named.
- Reading the options, and passing those, the list and the clock to the proved code.
- Splitting what a panel sends into frames, and serving several connections at once.
- That acknowledged reports and commands survive crashes and power failures.

test/walk.py fills the built program to its limit of 250,000 reports.
