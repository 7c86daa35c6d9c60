# Bike Dock Outlook

A terminal screen for a bike share's dispatcher. It follows the dock counts, learns each station's hourly pickups and returns, and projects every station an hour ahead. Stations that will be empty or full are ranked by how far their riders would have to walk. It finds neighborhoods that are about to lose every bike or free dock, and suggests a van transfer. Once you accept it, each of its stops is in the forecast until the counts confirm it, you mark it as done, or the transfer is canceled or expires.

## Running it

    stet build
    tmp/main --demo                                # a made-up town at rush hour
    tmp/main --url https://bikes.example/gbfs/en   # a live GBFS feed, version 1 to 3
    tmp/main --folder feed --van 12 --data north   # a feed that something else keeps fresh
    tmp/main --demo --fleet vans.txt               # any of those, with real vans

The address or folder is the one that has `station_information.json` and `station_status.json`. `--van` is how many bikes the van holds, 20 by default. What's learned, the transfers and the state of the vans are kept in `--data`, which is `./data` by default. Give each bike system a folder of its own. Hours follow this computer's time zone, so set `TZ` if the bikes are somewhere else.

A new system has only its current counts to go on. Trends appear within minutes, and a rush is foreseen once it has been watched on an earlier day.

| Key | What it does |
|-|-|
| 1, 2, 3, 4, Left, Right | Shows the stations, the neighborhoods, the transfers or, with a fleet, the vans |
| Up, Down, Page Up, Page Down, Home, End | Selects a row, which is explained below the list |
| + or = | Adds a bike to the suggested load, if it would fit |
| - | Takes a bike off the suggested load, down to 1 |
| a | Accepts the suggested transfer, with the load that's shown |
| x | Cancels the selected row's transfer |
| d | Marks that transfer's pickup as done, or its delivery if the pickup is done already |
| o | Takes the selected van off duty, or puts it back on. Its open transfer goes on |
| h | Says that the selected van is empty and back at its depot, unless it has an open transfer |
| Space | Pauses the demo |
| q | Quits |

*Walk* is the longest walk in the hour, to the nearest station that will then have a bike or a dock. *Stranded* is the riders who are expected to be turned away. A row is red if nothing is left within 400 m, and yellow if that will happen. The screen fits 80 by 24, and has a map from 120 columns. NOTES.md has the finer rules.

## Changing a load
If you know more than the forecast does, change the load before you accept it. The suggestion then says, for example, "13 bikes (was 10)". The program's own loads leave two bikes and two docks to spare. Yours may use those, but can't be more than the van holds, the source has or the destination can take. If your number stops fitting, the load is cut to the most that does, with a warning, until it fits again.

Your number stays through new readings and minutes. It's forgotten when you accept, when the selection moves to another row or list, or when the row has no suggestion, or one with another van or station. After two minutes without a key the selection goes back to the top, which forgets a number on any other row.

## A fleet
Without `--fleet`, there's always a van 10 minutes from the source. `--fleet FILE` lists the real ones, in place of `--van`. Each line has a name of 1 to 12 characters, how many bikes the van holds, and its depot's latitude and longitude. This is a fleet for the demo's town:

    Blue, 20, 0.0090, 0.0211
    Red, 8, 0.0200, 0.0050
    Green, 12, 0.0030, 0.0080

Only a *free* van is suggested: one that's on duty, has no open transfer and has no bikes on board. It takes 2 minutes to set out, and drives straight to the source at 15 km/h. Afterward it waits at the destination. If its transfer is canceled or expires with only the pickup done, it's at the source with the load on board, until you press h. The Vans tab counts the free ones.

## Limits
- **Vans aren't tracked,** so the program knows only their last confirmed stops. A van that has driven elsewhere gets the wrong times, and one whose pickup was neither confirmed nor marked is taken to be empty.
- **Riders can hide a van of 5 bikes or more, or pass for one.** If the counts miss a stop, or the driver moves only part of the load, press d. The counts never confirm a load of under 5, so both its stops must be marked by hand.
- **A station that loses its connection is trusted for an hour,** since the feed can't tell it from a quiet one. After that it's *silent*: nothing is learned from it, and a van is only suggested there for its own shortage, with a warning. It's still forecast and walked to, until it's left out after a day.
- **A slow feed overstates the pickups of a mostly empty station.**

## What's proved
The numbers are those of the rules in NOTES.md. The proofs are about calls that return, and don't rule out a crash.

1. **Time spent empty.** If either of two readings in a row has no bike to rent at a station, the time between them isn't counted as watched for pickups, and no pickup is forgotten. If the first has none, learning from the pair changes no rate of pickups, even one that another station or hour borrows. The same goes for docks and returns. An hour that has been watched for 30 minutes has its own trips over that time as its rate, and the forecast uses the learned rates.
   *Only tested:* that every usable pair of readings is learned from, once and under the right hour; how much is borrowed; and that running out between two readings lowers no rate.
2. **Broken bikes and docks.** At every minute, a forecast's bikes and free docks together are no more than the working bikes and free docks that were counted, and exactly that many if the station is renting and taking returns. Given the same rates and van, the broken counts change no forecast.
   *Only tested:* reading the working and broken counts from the feed.
3. **A transfer fits.** The suggestion that the desk holds is between two different stations, and fits the van that it names, the source's working bikes and the destination's free working docks, by the latest counts. By the feed's date, which isn't each station's own, those were at most 10 minutes old when the outlook was worked out. Whether or not you've changed the load, the forecast has those bikes and docks when the van calls. With the program's own load, it has two more of each to spare from then to the end of the hour. Its times are that van's, from its depot or its last stop, and it delivers within 45 minutes. Accepting it opens a transfer with that van, those stations and that load, or none if the counts are over 10 minutes old by then. The planner only suggests a van for a station that's open, and is forecast to be empty, or full, when the van calls or later.
   *Only tested:* that a transfer is found when one would help, and which van and partner are chosen, which is compared with trying them all.
4. **Nothing is promised twice.** No station is in two open transfers, and none that's in one is suggested for another. The first is also checked at run time, on each acceptance and when the saved data is read. Nor is a station of an ended transfer suggested from counts taken within 5 minutes of the van's being confirmed there.
   *Only tested:* that this is long enough for a second load to fit beside the first, for vans that unload steadily in up to 10 minutes.
5. **An accepted transfer.** Each end is in its station's forecast until that end is confirmed or marked, or the transfer is canceled or an hour old, and not after that. It's there with its whole load, as far as the station has the bikes or the docks. No reading changes a load or an expiry, or undoes a confirmation or a mark. A reading of one station can only confirm that station's end, and only once its count has moved the van's way by two thirds of the load. Marking changes exactly one stop of the transfer that would be canceled: the pickup if that isn't confirmed, and else the delivery. It marks nothing in a transfer that has ended or is an hour old. Accepting, canceling or marking a transfer leaves the others that are under way as they were.
   *Only tested:* which readings are compared, telling a van from riders, and that a van of 5 or more which does its job is confirmed. That's tried on drawn vans and feeds, with gaps, missing stations and restarts, and separately among light, steady riders. Heavier traffic can hide a van, or pass for one.
6. **The ranking.** Every open station that's forecast to run out is listed, with the longest walk first. Its walk is the longest that a rider stranded there in the hour would take, to the nearest station that's forecast to have a bike, or a dock, at the minute when they set out.
   *Only tested:* the distance between two places, the order of ties, and the count of stranded riders.
7. **Small loads.** No reading confirms either stop of a load of under 5 bikes.
8. **Silent stations.** A pair of readings changes nothing that's been seen of a station's riders if, in either, its last report is over 60 minutes before that reading's date. A station that's silent in the latest reading is never suggested as the source for one that lacks bikes, or the destination for one that lacks docks.
   *Only tested:* reading the time of report from the feed, and that a silent station still gets a van for its own shortage.
9. **Free vans.** No van is in two open transfers, which is also checked on each acceptance and when the saved data is read. With a fleet, a suggestion names one of its vans that's on duty, has no open transfer and has no bikes on board. No two vans that are read from a file have the same name.
   *Only tested:* the rest of reading the file, and which van is named when none is free.
10. **Bikes on board.** A transfer that's canceled, confirmed or expired leaves its van empty at the destination if the delivery was confirmed or marked, at the source with the whole load if only the pickup was, and otherwise as it was. Once a van has bikes on board, no reading, wait or action at the desk changes their number, other than sending that van home.
    *Only tested:* that only h sends a van home, that an empty van stays where it was left, that its place is the station's, and that all this survives a restart.
11. **The load that's accepted.** The desk offers the program's own load, or else your number, cut to the most that fits. Accepting opens that load, and forgets your number. Readings, minutes and moves of the selection keep the number while the suggestion counts as the same one, and forget it otherwise.
    *Only tested:* that the screen prints the load on offer, which suggestions count as the same, and that no two stations have one id, which "the most" relies on.
12. **Changing a load.** A change moves the load by exactly its step, or not at all if that would take it under 1 or over the most that fits. It changes no van, station, time, forecast or accepted transfer, and with no suggestion it changes nothing.
    *Only tested:* that +, = and - make those changes.

How the two rates make a station's drift, the neighborhoods, the screen and its keys, the feed and saving are only tested. The learning is also tested against a plain model and the demo town's known demand, and the built program is run on 5,000 stations, with and without 50 vans. It hasn't been tried on a real system's feed, and HTTPS has only been tried by hand.
