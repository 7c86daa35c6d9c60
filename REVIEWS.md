# Reviews

## 2027-01-08, at b745ecc
I read the code, and ran the built program on a terminal, with feeds that changed under it. Longer waits were tried in a `Session`.

**What I tried.** Loads that were raised, lowered, cut and restored; keys pressed twice; 1,001 transfers; a restart with bikes on board; and the 10-minute and one-hour edges. A feed that was missing, cut short, faulty, replaced or relinked, and one of 5,000 stations over HTTP. Saved data that was cut short, moved, linked or used by two copies, and a closed terminal. Wide names, control characters, time zones, and 14,000 random keys with resizes in the demo. I saw no panic, no saved data lost without a warning, and no load that didn't fit.

Unless a case says otherwise, it has no saved data and no fleet, and each station has 20 docks. Hill is empty, and Quay is 1 km north of it with 18 bikes.

### Bugs, worst first
1. **Pressing d twice marks another van's pickup, and pressing x twice cancels another van's transfer.**
   - *Input:* Park is 1.9 km south of Hill and empty, and Mill is 3.4 km south of Hill with 18 bikes. Press a on Park's row (#1). Press Down for Hill, + eight times, and a (#2, with 18 bikes). Press Home, which selects Quay, "empty in 10 min", with "Under way: #2". Press d twice, for its two stops.
   - *Right:* #1 is untouched, since the dispatcher never selected it. README.md says that d marks the pickup and then the delivery, and the test "marking once too often doesn't reach the next transfer" asks for this in the Transfers list.
   - *Seen:* the first d marks #2's pickup, Quay's row goes, and Park becomes selected. The second says "Marked as done: #1's pickup at Mill.", and #2's delivery is still awaited. A mark is final, so #1's pickup is out of Mill's forecast before its van has called. With x twice in place of d, both transfers are canceled.
2. **The selection jumps to another neighborhood, though the selected one is still listed.**
   - *Input:* Hill and Dale, 200 m north of it, are empty, and Quay is 1.5 km north of Hill. Kiosk, 500 m south of Hill, is empty and not renting. Park, 5 km south, is empty, and Mill, 6 km south, has 18 bikes. Press 2, which selects the neighborhood of Hill and Dale, and + three times. In the next reading, Kiosk is renting and has 1 bike.
   - *Right:* that neighborhood stays selected. It has the same two stations, both still cut off, and NOTES.md says that the selection follows its row as the ranking changes.
   - *Seen:* it's now second, under Dale's name, and Park is selected. Without a key or a warning, "13 bikes (was 10) from Quay" has become 10 bikes from Mill to Park.
3. **"No more bikes would fit" is shown when more would, and not always when none would.**
   - *Input:* press + five times, for 15. A reading has 12 bikes at Quay, which cuts the load to 12. Press +. The next reading has 18 again.
   - *Right:* by NOTES.md, the refused + says that no more would fit. After the last reading nothing should say so, since 18 fit.
   - *Seen:* the + changes nothing on the screen. After the reading, the load is back at 15, and "No more bikes would fit the van and both stations." appears. Another + gives 16. The message also stays if + stops at Quay's 12 bikes, and a reading then brings it to 18.
4. **From the 1,000th transfer on, the Stations list doesn't say which transfer serves a station.**
   - *Input:* press a and x 1,000 times, and then a. The numbers are saved and never start again, so 50 transfers a day get there in three weeks.
   - *Right:* Hill's Van column has "#1001", as its details do.
   - *Seen:* "#10…".

### Gaps, for the owner to decide
README.md or NOTES.md allows each of these. I tried them, and each could hurt a user.
- **A long radio call changes what a accepts.** With Park on the second row, I chose 13 bikes from Mill, waited two minutes and pressed a. That accepted 10 bikes from Quay to Hill. The ticket's reason for keeping the number is just such a call. Should a changed load hold the selection?
- **A loaded van can be called free.** Blue was late for 10 bikes at Quay, which still had 18, when riders brought 7 to Hill. That confirmed the delivery. When Blue did collect, the transfer ended, with its delivery dated before its pickup, and Blue was "free" at Hill. Should a pickup that the counts show later undo such a delivery?
- **Up to a third of a load can be forgotten on board.** Blue collected 18 bikes. Eight of Hill's docks then broke, so it was full after 12. The transfer was confirmed, and Blue was "free", though 6 bikes had nowhere to go.
- **A station that closes can pass for the van.** Quay went from 18 bikes and 2 free docks to not renting, with 0 bikes and still 2 free docks. That confirmed the pickup, though no dock had been freed. Only 0 bikes and 0 docks count as a shutdown.
- **+ can make a worse shortage than it mends, with no warning.** In bug 1, taking all 18 bikes puts Quay at the top of the list with a walk of 4.4 km, and raises Hill's from 1 km to 3.4 km. That only shows after accepting.
- **A silent station can hide a neighborhood.** A station 100 m from Hill last reported 5 bikes 23 hours ago. Hill's walk is then 100 m, no neighborhood is listed, and nothing on the screen says that the neighbor is silent.
- **A late van is forecast to deliver sooner than it could.** After 40 minutes with every bike still at Quay, Hill's forecast has the load in 1 minute, though loading and driving take 9.
- **A van that wasn't accepted here is learned as riders.** In a quiet half hour, one took 10 of a station's 18 bikes. The station was then "empty in 23 min", with 12 riders stranded, and was offered 10 bikes back.

I also noticed that a feed's files are refused, with "access is denied", if they're links that lead out of `--folder`. And on a terminal of 60 by 12 the suggestion is hidden, though a is still offered.

## 2027-01-08, a second review, at 2b785ee
The code is the same as above, so those four bugs are still open. I read it, and ran the built program on a terminal, looking where that review didn't. For an hour of learning, I gave it readings that were dated 5 minutes apart.

**What I tried.** Learning at a mostly empty or full station, across the hour and in a new system's first minute. Neighborhoods that overlap, and marks made from their list. Broken bikes, a source that runs out, and a silent station that comes back during a transfer. A repeated id, a station at 0, 0, the date line and a count of 1,000,000. HTTP with gzip, a byte-order mark, a key in the address, redirects, bad JSON and a bad certificate. A feed's folder that appears late, a data folder that's inside it, around it or deleted while in use, and four warnings at once on 80 by 24. I saw no panic, and no saved data lost without a warning.

Unless a case says otherwise, it has no saved data and no fleet, and each station has 20 docks. Distances are north of Hill.

### Bugs, worst first
1. **A station whose bikes all go at once is forecast to fill up by itself, which hides its neighborhood.**
   - *Input:* a reading every 5 minutes, from 08:00 to 09:00. Hill has 0, 3, 0, 3 bikes and so on, ending at 0, so 18 are returned and all 18 are taken. Dale, at 200 m, goes from 16 bikes down to 4, one at each reading. Quay, at 2 km, stays at 18, and Mill, at 3 km, at 10. Look at 09:00.
   - *Right:* Hill has at least as many pickups as returns, and stays empty. So its walk is 2 km, and the neighborhood has "no bike in 18 min". NOTES.md says that the trips count when a station runs out between two readings, and that a new hour borrows from the station's hour before. README.md says that a slow feed overstates such a station's pickups.
   - *Seen:* Hill has "10.0 pickups, 18.0 returns", and its chart rises all hour. Both walks are 200 m, Dale's riders are sent to Hill, Hill is offered no van, and "No neighborhood is expected to run out." The same happens to a full station, with bikes and docks swapped.
   - *To compare:* give Hill 3 bikes at 08:50, so that it has fewer riders and spends less time empty. It then has 35.7 pickups and a walk of 2 km, is offered 16 bikes, and its neighborhood is listed.
2. **Two stations with the same id become one, with the name and place of one and the counts of the other.** It takes a faulty feed, but the van is then sent with a load that doesn't fit.
   - *Input:* both files list Hill (id 7, empty), then Quay (also id 7, at 1 km, with 18 bikes and 2 free docks), then Mill (at 2 km, with 18 bikes).
   - *Right:* one of the two is kept whole, or both are left out, as NOTES.md says of faulty entries. Quay isn't offered more than its 2 free docks take.
   - *Seen:* the heading says "1 left out", but the list has Quay as "empty now", with 20 free docks. It's offered "10 bikes from Mill", and a accepts that.
3. **Two stations that are cut off 100 m apart are put in different neighborhoods.**
   - *Input:* Hill, Dale at 350 m, Glen at 450 m and Fell at 800 m are all empty. Quay, at 400 m and 1.5 km to the east, has 18 bikes. Press 2.
   - *Right:* Dale and Glen are in one neighborhood. NOTES.md says, "Stations that are cut off within 400 m of each other are one neighborhood". If a long chain of stations is meant to be split, it's that sentence that's wrong.
   - *Seen:* two neighborhoods of two stations each, around Hill and around Fell.

### Gaps, for the owner to decide
README.md or NOTES.md allows each of these. I tried them, and each could hurt a user.
- **Marking a stop gets its neighborhood a second van at once.** Hill and Dale, at 200 m, were empty, with 18 bikes each at Quay and Mill. In the Neighborhoods list I pressed a, d and d. Above "Marked as done: #1's delivery to Hill", it offered 10 more bikes to Dale, while Hill's own row said that a van had just called. A full neighborhood does so after the first d, with #1 still open, and d and x then do nothing on its row. Should the five-minute wait cover the neighborhood?
- **After two idle minutes, h empties another van.** Blue, on the first row, had 10 bikes on board. I selected Red, waited two minutes and pressed h. Blue became "free" at its depot, and there's no undo. So the first review's return to the top can lose saved data, too.
- **A silent station that comes back can pass for the van.** Hill was full, and silent for 5 hours. I accepted a pickup of 10 by Blue, 20 minutes away. Half a minute later Hill reported 12 bikes, and five hours' change confirmed the pickup. When I canceled the needless trip, Blue was at Hill with "10 bikes on board".
- **Nothing warns that an accepted load no longer fits.** Before the pickup, all 18 of Quay's bikes were reported broken. Quay was listed as empty, but Hill's forecast still had its 10 bikes from minute 19, and the transfer looked as before.
- **A van that also takes away broken bikes isn't confirmed.** In one reading, Hill went from 0 working bikes and 4 broken to 10 working and none broken. The delivery of 10 stayed unconfirmed, and Blue stayed busy.
- **In a new system's first minute, three riders can empty the city.** Of 31 stations, 30 stayed at 10 bikes, and Hill went from 18 to 15 in 30 seconds. All 31 were then listed as running out, with "nowhere" to walk to.
- **A station that reopens is learned as riders.** In that city, Hill went from 15 bikes to not renting with 0, and back to 15, with 5 free docks throughout. It then had 105.5 returns an hour, and was "full in 3 min".

I also noticed that a redirect out of `--url`'s path is refused, even on the same server, with advice that's meant for a programmer ("call web.send_listed"). An empty station that the feed places at 0, 0 tops the list, with a walk of "6420.1…". And one with no working bike and no free dock is listed as both empty and full, though NOTES.md takes it as shut down.
