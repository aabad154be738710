# Reviews

## 2027-01-09, of 8031e6c

I found two small bugs, and no wrong figure, verdict or exported slot.

### What I tried

All of it was in headless Chromium, on the page that `stet build` makes.

- 99 random plans, against a separate model with a pointer for each group: every rate, gap and verdict, 76 tables in both forms with their warnings, 348 suggestions and 6 rebuilds. The sizes included one cycle, a slot more, a slot less and 10,000. All agreed.
- Odd numbers in the table size, the link's speed and a need, in English and German. A size that's typed and followed by Download, Copy, Close or Escape. Copying a table of 9,936 rows.
- Lists with quotes, formulas, line breaks, other encodings, the same rows twice, and 50,000 rows. Plan files that were cut short, doubled or of a later version.
- Dragging, double clicks, keys behind a dialog, edits in a sorted or scrolled table, two tabs, small windows and the largest plans. Killing the browser 2 s after a save lost nothing.

### Bugs, worst first

1. **In a short window, Export shows none of its warnings.**
   - Input: a window of 844 × 390, as on a phone held sideways. In Race day, click "Rebuild from the needs", open Export, enter a size of 256, and click Download.
   - Right: a warning that can be seen, as README.md promises. This table leaves Throttle silent for 80 ms where 60 is allowed, and Rear suspension for 8 where 6 is. Nothing else names them, and the score is "11 of 11 pass".
   - Seen: the field, the file and Download, with no part of any warning, and the table downloads. The warnings only appear if you scroll the dialog past the file. With the unchanged Race day and a size of 71, the reason that gives 71 and 72 is out of sight too. In a window 470 high, the first warning shows.
2. **With Sequence open, an edit to a wide outline takes up to 4 s.**
   - Input: 120 sensors, each listed twice at the top of the outline, and then a group of 40 of them. That's 281 entries and 9,640 slots. Open Sequence, pick the first row, click "List again", and then Undo.
   - Right: the figures show within a second, as README.md says of any plan within its limits.
   - Seen: the page froze for 1.5 to 2 s on "List again", and 3.8 to 4 s on Undo, in each of five tries. With Channels open, each takes 0.2 s. With each sensor listed just once at the top, each takes about 1 s.

### For the owner to decide

README.md allows each of these, but they could hurt a user.

1. **Should the score and the channel list go by the table that's sent?** After the rebuild above, a size of 256 or 1,024 fails Throttle and Rear suspension on the air. But Suggestions says "Every sensor passes", and the channel list gives Throttle a gap of 48 ms and "Pass". Only the Export dialog warns, and none of the files does.
2. **Should the page's advice allow for the table size?** It ignores it, and says nothing until Export.
   - With Race day at 512 or 80, "Use 1,080 slots/s" leaves Oil pressure failing in the table.
   - With Race day at 72, take the first suggestion three times, and all pass. Each "optional step" that's then offered makes the cycle 144 slots, so that the table can't be exported.
3. **Should a pasted cell that's just `"` begin a quote?** It can mean inches, or ditto. Two of them join their rows, and every row between, with no fault shown. Paste these cells into Race day, with tabs between them. Front suspension gets the rear's 100 Hz and 10 ms, and Rear suspension is "missing", so ticking the box would delete it. The preview does show that result.

       sensor            unit  min_rate_hz  max_gap_ms
       Front suspension  "     200          5
       Rear suspension   "     100          10

4. **Should Download go ahead when the click also refuses a size?** Type 10001 in Race day's blank field, and click Download. The size is refused, and a table of 72 slots is downloaded. Also, a refusal stays on the screen after a good size is entered, and at 1280 × 720 it covers the middle of Download until it's dismissed.
5. **Are the gaps that README.md names acceptable?** Each of these happened as it says.
   - Add a sensor, undo that and add another, and both get channel 12, with no warning. A receiver that has an export from between would misname it.
   - A list's "Gеar", with a Cyrillic е, is a new sensor, and the real Gear is "missing".
   - The build from before table sizes drops a plan's size at its first edit, and doesn't say so.
   - When a script had two tabs save at the same moment, one change was lost each time, and neither tab said so. At 20 ms apart, both were kept.

## 2027-01-09, second review, of 549efd9

I found four bugs: three that hide names or numbers, and one freeze. No rate, gap, verdict or edit was worked out wrongly. The first review's findings are still open.

### What I tried

All of it was in headless Chromium, on the page that `stet release` makes. Its script has the same name and hash as that of `stet build`. Phones and tablets were emulated, with touch.

- 840 random steps in the outline, by button, key, menu and drag, with folded groups, Undo and Redo, against a separate model. The outline, each row's share and the lap's route all agreed.
- Pictures of what's drawn, with the examples, long needs, 12 levels, and rebuilt cars of up to 120 sensors. Scrolling to all 120 in five window sizes, and tabbing through them to enter needs while the lap played.
- Plan files with a byte order mark, 5,000 levels, repeated keys or odd numbers, and the same file twice. Canceling the file picker, and choosing the wrong file.
- Needs typed in eight locales, Undo on a Russian keyboard, a finger's drag, full storage, Back after another tab's change, and memory over 660 edits.

### Bugs, worst first

1. **Sequence doesn't show which sensor has each slot, even in the examples.**
   - Input: in a window of 1366 × 768, start from "One flat list", and open Sequence.
   - Right: each slot's number and sensor can be read, by scrolling if need be. SPEC.md has the page unroll the sequence, and README.md says that Sequence "lists every slot" and "has the detail of a long cycle".
   - Seen: the twelve slots read "1 F…", "2 …", "3 …", and none has more than one letter of its name. There's no tooltip, and nothing to scroll to. Race day on a phone of 390 × 800 shows no names at all.
   - With more entries at the top of the outline, the numbers are cut too, and look like other numbers. With 30, slots 10 to 19 all read "1". "Rebuild from the needs" gave a car of 120 sensors 27 such entries, and slots 100 to 107 all read "10".
2. **Channels cuts off the digits of a long need.**
   - Input: the unchanged Race day, on a tablet of 1180 × 820. Or, with a mouse at 1500 × 950, allow Tyre pressure a gap of 60000 and Oil pressure 600000.
   - Right: the need can be read, since it's what the gap beside it is compared with. README.md allows up to 600,000 ms.
   - Seen: on the tablet, Oil temperature's 1000 reads "100…" and Fuel level's 2000 reads "200…". With the mouse, both of the new gaps read "6000…", though one is ten times the other, and 10000 reads "1000…". What's saved and judged is right.
3. **Choosing a large CSV that isn't a list freezes the page for a minute or more.**
   - Input: in "Import a list", choose a telemetry log by mistake. Mine had the headings `time,ch0,…,ch29` and 468,000 rows of numbers, which is 100 MB.
   - Right: it's refused within seconds, since its first row lacks the headings, and a list can have only 120 sensors.
   - Seen: the right refusal came after 68 and 75 s, in two tries, and the page can't respond while it works. 20 MB took about 10 s, and 200 MB took 124 s.
4. **The outline's deepest rows have no names.**
   - Input: a sensor and a group, which holds a sensor and a group, and so on for the 12 levels that README.md allows. The window was 1500 × 1100, and the deepest sensors failed.
   - Right: each row says which sensor or group it is.
   - Seen: Oil temperature at level 10 reads "Oil…", and rows at levels 11 and 12 have no letter of their names. At 1366 × 768, a sensor at level 8 has one letter.

### For the owner to decide

1. **Should Delete remove a row that can't be seen?** In Race day, pick Steering angle in the outline, fold Driver, click Gear under Channels, and press Delete. Gear is the only thing that looks picked, but Steering angle is removed, and is "Never sent". There's no message, and the score stays at "8 of 11 pass". README.md allows this, and Undo is offered.
2. **Should the Add menu put an exact name first?** Rename Front suspension to "Gearbox temperature". Open Add, type "Gear" and press Enter, and it's Gearbox temperature that's listed.
3. **Should two groups be able to share a name?** "List again" on Driver makes a second Driver. A suggestion then says "Remove Throttle (turn 4 of Driver)", and its words don't say which.
