# Alarm walk test receiver

In a *walk test*, an inspector walks through a building and trips every alarm device, to confirm that
each one reports and then returns to normal. This program keeps the score. The building's alarm panel
sends it reports over TCP, in unencrypted ANSI/SIA DC-09, and it shows which devices on the inspector's
list have passed.

A device is known by its *account*, which is its panel's number, and its *zone*, which is its own number
on that panel. Each report has a four-digit code. An *activation*, such as 1110, says that the device is
in alarm, and its *restore*, 3110, says that it's back to normal.

## Running a walk test

Build the receiver, list the devices as CSV, and start it with each activation code and its restore code:

```sh
stet release
cat > devices.csv <<END
account,zone,label
1234,1,Lobby smoke
1234,2,Stair pull station
1234,3,Attic heat
END
out/main --listen 127.0.0.1:9000 --results-port 9001 --control-port 9002 \
  --devices devices.csv --data data --codes 1110:3110 --codes 1115:3115 --allow-untimed
```

To try it with no panel, run this in bash, in another terminal. It trips and restores zone 1, trips
zone 2, and reads the results:

```sh
printf '\n%s\r' '744B0027"ADM-CID"0001L0#1234[#1234|1110 01 001]' \
  '74B30027"ADM-CID"0002L0#1234[#1234|3110 01 001]' \
  '918B0027"ADM-CID"0003L0#1234[#1234|1115 01 002]' > frames
exec 3<> /dev/tcp/127.0.0.1/9000; cat frames >&3; sleep 1; exec 3>&-
cat < /dev/tcp/127.0.0.1/9001
```

You get this table, with your own times:

```
1 of 3 passed, 1 unfinished, 1 silent, 0 unlisted

STATUS      ACCOUNT  ZONE  LABEL               ACTIVATIONS  RESTORES  LAST HEARD            NOTE
unfinished  1234     002   Stair pull station  1            0         2027-01-06T12:00:00Z  needs restore 1 x 3115
silent      1234     003   Attic heat          0            0         -
passed      1234     001   Lobby smoke         1            1         2027-01-06T12:00:00Z
```

| Status | The device |
|-|-|
| passed | has activated, and each activation has had a later restore of its own |
| unfinished | is owed a restore, has restored without activating, or has only activations that may be resends or have the wrong code |
| silent | has sent none of the given codes |
| unlisted | has sent one of them, but isn't on the list |
| skipped | is silent, and you've marked it as not tested |

Two alarms need two restores, and a device that has passed goes back to unfinished if it activates again.
The receiver prints each report as it arrives, and logs each refused frame on standard error, with the
reason. Ctrl-C stops it and prints the final results.

For a real panel, read [the limits](#limits-that-an-inspector-must-know), and change these options:
- Listen on an address that the panel can reach, such as `:9000`.
- Leave out `--allow-untimed`, unless the panel sends no timestamps. A timestamp may be 40 s from
  this machine's clock, either way, or as much as `--tolerance 2m` says.
- Give each test a new `--data` folder. Starting on an old one continues that test, and judges its
  reports by the list and codes that you give now, so you can correct those partway through.

### When a restore is owed

One and the same restore has to follow an activation by arrival, by timestamp and by the sequence number
that the panel gives each report. So a device can be owed a restore even though it has sent one. When a
restore is owed, the note ends with the first of these hints that applies:

| Hint | One of that row's reports |
|-|-|
| `(a report may be a resend)` | came too late to be told from a new event |
| `(its reports are numbered out of order)` | is numbered before one that arrived earlier |
| `(its reports are stamped out of order)` | is stamped before one that arrived earlier, as when a panel corrects its clock |

## The list of devices

The list needs the columns `account` and `zone`, and may have `label` and `code`:

```
account,zone,label,code
1234,1,Lobby smoke,1110
1234,2,Stair pull station,1115
1234,3,Attic heat,
```

Any given pair of codes passes a device, unless the list has a code for it. It then passes only on an
activation with that code. If it has activated only with others, it's unfinished, and its note names the
last: `expected 1110, sent 1115`. Once the panel is put right, trip the device again. Its counts and
times take in all of the given codes, and it isn't silent once it has sent any of them.

The four headings are read in any case, with any white space around them. Any other column is ignored,
and is named on standard error at the start unless its heading is blank.

The receiver says what's wrong, and exits with 2, if the list has any of these mistakes:
- Two columns have the same one of the four headings.
- A device's code is neither blank nor one of the activation codes in `--codes`. The device is named.
- A cell has a line break, which is what two ditto marks (`"`) make of the lines between them. The line
  where that row begins is named.

## Retesting, skipping and the record

If you give `--control-port`, as the example does, the receiver takes commands there. Each connection
sends one line, gets the answer and is closed. To go on with the example, in bash:

```sh
ask() { { echo "$*" >&3; cat <&3; } 3<> /dev/tcp/127.0.0.1/9002; }
ask retest 1234 2 Replaced the switch   # ok: attempt 2
ask skip 1234 3 Room locked             # ok: skipped
ask record > record.csv
```

- **`retest ACCOUNT ZONE REASON`** begins a device's next attempt. Its row is then judged on that
  attempt alone, so it needs a new activation, and its note begins `attempt N`.
- **`skip ACCOUNT ZONE REASON`** marks a silent device as not tested, until it sends one of the given
  codes. Skipping again replaces the reason.
- **`record`** gives CSV with a row for each attempt of each listed device, and then one for each
  unlisted device. A full data folder adds the FULL warning as a last row.

A reason has 1 to 200 characters, and no control characters. A refused command changes nothing, and
gets the first of these that applies:

| Answer | For |
|-|-|
| `error: bad command` | a line that isn't one of those three |
| `error: not listed` | a device that isn't on the list |
| `error: full` | a retest or skip once the data folder is full |
| `error: nothing to retest` | retesting a silent or skipped device |
| `error: not silent` | skipping a passed or unfinished one |
| `error: too many attempts` | retesting in attempt 99 |
| `error: not saved` | a command that couldn't be saved, as on a full disk |

After a restart, with or without `--control-port`, every attempt is judged by the list and codes given
then. A device that's dropped from the list is unlisted, with all its reports as attempt 1, until you
list it again.

## Limits that an inspector must know

### A device can pass when it shouldn't
Before you leave, check on the panel itself that nothing is in alarm.

- **An old data folder brings its passes with it.** Use a new one for each test.
- **Partitions or lines that share an account and zone are one device.** One's restore can clear
  another's alarm, and one line's alarm can be dropped as a repeat of another's. Give each panel its own
  account and each device its own zone, or else test them separately, each with a new data folder.
- **An alarm that's refused or can't be saved shows only in the log,** so its device may still say
  passed. Watch standard error, put the cause right, and retest the device.
- **A restarted panel's alarm can be mistaken for a resend,** with no warning. That can happen if the
  panel gives it the same sequence number as that device's earlier alarm, within five minutes or after
  its clock is set back. If a panel restarts, check it for alarms.
- **A restore that's resent with a new timestamp, over 100 numbers late, can clear a later alarm.** After
  an outage, let the panel send all that it's holding before you trip anything else.
- **A report belongs to the attempt during which it's counted, even if it was made earlier.** A repeat is
  still a repeat, but an alarm and a restore that first arrive after a retest can pass the device. So can
  resends whose numbers the panel has since reused. Let the panel send all that it's holding before you
  retest.
- **After a retest, an earlier alarm that was never restored shows only in the record.** Look there for
  unfinished attempts, and check those devices on the panel.
- **Nobody has to sign in.** Anyone who can reach the panels' port can forge a report. The results and
  control ports are for this machine only, but are open to all its users. Use a network and a machine
  that you trust.

### A working device can stay unfinished
- **A hint may not clear,** since tripping the device again leaves the earlier activation owed. Retest
  the device.
- **If an attempt's timestamps and numbers both disagree with its order of arrival, it may stay
  unfinished though each activation has its own later restore.** Each restore is then tried only on the
  waiting activation that's numbered nearest before it, and is ignored if it's stamped earlier than that
  one. Retest the device.
- **An activation with the wrong code still needs its own restore.** Let the panel send that before you
  reprogram it, or else retest the device.

### The results can mislead, or be lost
- **A user's number, as in an opening, is taken for a zone's.** So disarming the panel as user 1 can
  change zone 1's LAST HEARD and note. Take your times from the record, which goes only by the given codes.
- **A large table or record can be cut short if its reader stalls.** A reset connection is the only sign.
  Save it straight to a file, rather than through a pager, and fetch it again if that gives an error.
- **The record's cells are exactly as they were given,** so a spreadsheet may drop zeros or run one as a
  formula. Import them as text.
- **A command that gets no answer may or may not have been saved.** Look at the record.
- **A data folder holds 250,000 reports.** After that, new ones get no reply and the results say FULL.
  Save the record, and test the remaining devices with a new folder.
- **Editing a data folder, or moving it while the receiver runs, can lose reports with no warning.** Never
  edit one, and stop the receiver before you move or copy it.

## What it assumes of the protocol

The standard wasn't at hand, so the framing was written from memory, and hasn't been tried against a
real panel. The receiver expects each frame to look like this:

    <LF><CRC><0LLL>"ADM-CID"<seq>[R<receiver>]L<line>#<account>[#<account>|QEEE GG ZZZ]_HH:MM:SS,MM-DD-YYYY<CR>

- The checksum is CRC-16/ARC. It and the length are four hexadecimal digits each, and cover all from
  the first `"` up to the CR.
- The sequence number is four decimal digits. The receiver (optional) and the line are 1 to 6
  hexadecimal digits, and the account is 3 to 16. The timestamp is in UTC.
- The one payload format is ADM-CID (Contact ID), whose own `#account|` is optional. A code is the
  qualifier and event `QEEE`, `GG` is the partition and `ZZZ` the zone.
- A byte that isn't UTF-8 is treated like any other character outside ASCII, such as `é`.

| A frame with | Gets |
|-|-|
| a report, or a repeat of one | `"ACK"`, once the report is on disk |
| the newest copy of a counted report, sent again however late | `"ACK"` |
| a link test (`"NULL"`) | `"ACK"` |
| any other timestamp that's unreadable or outside the tolerance, or a report with none | `"NAK"`, with the right time |
| encryption, extended data, another format, or a payload that's unreadable or names another account | `"DUH"` |
| a bad length, checksum or header | no reply |

NOTES.md has the rule that tells a repeat from a new event.

## What's proved, and what's only tested

Two reports *match* if they have the same account, sequence number, code, partition and zone. A report
that matches an earlier one may be a *repeat*, which isn't counted again. If it comes too late to be
sure of that, it's counted as a *possible resend*.

### Proved
These rules are proved, assuming that Stet's storage library works as it says:
- **Frames.** A frame with a bad length or checksum is refused, with no reply. A readable report with a
  timestamp is accepted exactly when that's inside the tolerance, and keeps its own account, number,
  event and time.
- **Acknowledgments.** An accepted report gets its ACK exactly when it has been saved or is a repeat, and
  before the next frame is read. So it gets none if saving fails, or if it's new and the data folder is
  full. A report from outside the tolerance is never saved. Until the folder is full, it gets an ACK
  exactly when it matches a counted report and has the timestamp of that report's newest copy.
- **Filing.** A counted report is added to the current attempt of its own device, with its code and time.
  No other attempt or device changes, and a repeat adds nothing. No saved report is ever changed or
  removed.
- **New reports.** A report that matches no earlier one is never taken for a repeat or a possible resend.
- **Resends.** An accepted report that matches a counted one is a repeat in each of these cases.
  Otherwise, if it's counted, it's counted as a possible resend.
  - Its timestamp is no later.
  - Its panel has sent nothing else since.
  - Its timestamp is at most five minutes later, and its panel has sent under 5,000 reports since.
- **Verdicts.** An attempt is silent exactly when it has none of the given codes. It's passed only if
  both of these hold. It always is then, unless its timestamps and numbers are both out of order.
  - It has an activation that isn't a possible resend, with the device's code if the list gives one.
  - Every activation, with any given code, has a restore of its own that's later by arrival, by
    timestamp and in the order that the panel made them, all at once. That has to be so both with and
    without the possible resends.
- **Commands.** A retest or skip loses no report, moves none to another attempt, and has no effect on
  what's a repeat. It changes no other device, and no attempt that had already ended. It gets the first
  refusal that applies, from `not listed` to `too many attempts`, and then changes nothing. Otherwise it
  leaves its device silent or skipped, and the answer is `ok` only once that's saved.
- **Retests.** After a retest, a device passes only if it sends an activation, with its code if it has
  one, and a restore for it. Resends of counted reports never pass it by themselves.
- **The table.** Every listed device has a row, with its account, its zone and the verdict on its current
  attempt. A silent device that you've skipped says "skipped". Any other device that has activated or
  restored has a row that says "unlisted".

**What's said of resends, here and after a retest, is proved only until a panel gives the same sequence
number to a different event,** as it may after a restart. Then a resend can count as a new report. And a
new report that matches an old one can be dropped as a repeat. NOTES.md has those cases.

### Only tested
Tests alone check these jobs:
- **Starting.** Reading the options and the list, including that no device line is dropped and that
  ignored columns are named, and passing those and the clock to the proved code.
- **Frames.** Splitting what a panel sends into frames, computing the CRC, reading the fields and wording
  the replies.
- **Verdicts.** Working out the panel's order from its sequence numbers.
- **Commands.** Reading a command, wording and sending its answer, answering `not saved`, and keeping a
  retest's reason through the next retest or skip.
- **The table.** Making the summary line, the hints and every column after the zone, laying them out as
  text, and giving no device two rows.
- **The record.** Making all of it, including its statuses.
- **Running.** Serving several connections at once, and keeping acknowledged reports and commands through
  crashes and power failures.

`stet prove` checks the proofs, and `stet test --scripts` runs the tests. One of them, test/walk.py, fills
the built program to its limit of 250,000 reports.
