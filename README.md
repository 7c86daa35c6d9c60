# Bike Dock Outlook

A terminal screen for a bike share's dispatcher. It follows the dock counts, learns each station's hourly pickups and returns, and projects every station an hour ahead. Stations that will be empty or full are ranked by how far their riders would have to walk. It finds neighborhoods that are about to lose every bike or free dock, and suggests a van transfer. Once you accept it, each of its stops is in the forecast until the counts confirm it, you mark it as done, or the transfer is canceled or expires.

## Running it

    stet build
    tmp/main --demo                                # a made-up town at rush hour
    tmp/main --url https://bikes.example/gbfs/en   # a live GBFS feed, version 1 to 3
    tmp/main --folder feed --van 12 --data north   # a feed that something else keeps fresh
    tmp/main --demo --fleet vans.txt               # any of those, with real vans

The address or folder is the one that has `station_information.json` and `station_status.json`. `--van` is how many bikes the van holds, 20 by default. What's learned, the transfers and the state of the vans are kept in `--data`, which is `./data` by default. Give each bike system a folder of its own. Hours follow this computer's time zone, so set `TZ` if the bikes are somewhere else.

A new system has only its current counts to go on. Trends appear within minutes, and a rush is foreseen once it has been watched on an earlier day.

| Key | What it does |
|-|-|
| 1, 2, 3, 4, Left, Right | Shows the stations, the neighborhoods, the transfers or, with a fleet, the vans |
| Up, Down, Page Up, Page Down, Home, End | Selects a row, which is explained below the list |
| + or = | Adds a bike to the suggested load, if it would fit |
| - | Takes a bike off the suggested load, down to 1 |
| a | Accepts the suggested transfer, with the load that's shown |
| x | Cancels the selected row's transfer |
| d | Marks that transfer's pickup as done, or its delivery if the pickup is done already |
| o | Takes the selected van off duty, or puts it back on. Its open transfer goes on |
| h | Says that the selected van is empty and back at its depot, unless it has an open transfer |
| Space | Pauses the demo |
| q | Quits |

*Walk* is the longest walk in the hour, to the nearest station that will then have a bike or a dock. *Stranded* is the riders who are expected to be turned away. A row is red if nothing is left within 400 m, and yellow if that will happen. The screen fits 80 by 24, and has a map from 120 columns. NOTES.md has the finer rules.

## The selection
The selection follows its row as the ranking changes. After two minutes without a key it goes back to the top, but never while your number for a load is kept, or in the Transfers or Vans list.

If it leaves a row without your moving it, because the row has gone or by that return to the top, your next press of a, d, x, +, = or - changes nothing. It only says that the selection has moved, and names the selected row. After that press, or any key that selects a row or a list, the keys work as usual. A row that only changes rank hasn't gone, but a neighborhood that takes another station's name counts as gone.

A press isn't held back when the row stays, since the row shows the transfer that the key acts on. A neighborhood with two vans shows them in turn, so x twice cancels both.

## Changing a load
If you know more than the forecast does, change the load before you accept it. The suggestion then says, for example, "13 bikes (was 10)". The program's own loads leave two bikes and two docks to spare. Yours may use those, but can't be more than the van holds, the source has or the destination can take. If your number stops fitting, the load is cut to the most that does, with a warning, until it fits again.

Your number stays through new readings and minutes. It's forgotten when you accept, when the selection moves to another row or list, or when the row has no suggestion, or one with another van or station. While it's kept, the selection doesn't go back to the top.

## A fleet
Without `--fleet`, there's always a van 10 minutes from the source. `--fleet FILE` lists the real ones, in place of `--van`. Each line has a name of 1 to 12 characters, how many bikes the van holds, and its depot's latitude and longitude. This is a fleet for the demo's town:

    Blue, 20, 0.0090, 0.0211
    Red, 8, 0.0200, 0.0050
    Green, 12, 0.0030, 0.0080

Only a *free* van is suggested: one that's on duty, has no open transfer and has no bikes on board. It takes 2 minutes to set out, and drives straight to the source at 15 km/h. Afterward it waits at the destination. If its transfer is canceled or expires with only the pickup done, it's at the source with the load on board, until you press h. The Vans tab counts the free ones.

## Limits
- **Vans aren't tracked,** so the program knows only their last confirmed stops. A van that has driven elsewhere gets the wrong times, and one whose pickup was neither confirmed nor marked is taken to be empty. So a "free" van may still hold part or all of its load.
- **An accepted load isn't checked again,** and a late van is forecast to come at once.
- **Riders can hide a van of 5 bikes or more, or pass for one.** A station that closes, or comes back from silence, can pass for a van too. If the counts miss a stop, or the driver moves only part of the load, press d. A van that also takes broken bikes away may need d. The counts never confirm a load of under 5, so both its stops must be marked by hand.
- **A station that loses its connection is trusted for an hour,** since the feed can't tell it from a quiet one. After that it's *silent*: nothing is learned from it, and a van is only suggested there for its own shortage, with a warning. It's still forecast and walked to, until it's left out after a day. So a silent neighbor can hide a neighborhood.
- **Stations are known only by their ids.** If the feed's stations or its counts have differing entries for one id, every station with that id is left out, and counted in the heading. An entry that's only repeated unchanged is still one station. The list of stations is read every 10 minutes, so if the feed hands an id from one station to another, the old name and place stay until then.
- **A slow feed overstates the pickups of a mostly empty station,** in that hour and the next. The same goes for a mostly full one's returns. An hour whose bikes are always gone by the next reading can get a higher rate each day.
- **A van that wasn't accepted here, or a station that reopens, can be learned as riders.** A new system's first minutes can give false alarms.
- **From #1000 on, the Van column cuts the number short.** "No more bikes would fit" can stay after it has stopped being true.

## What's proved
The numbers are those of the rules in NOTES.md. What they say of accepting, canceling, marking and changing a load leaves out the press that only says that the selection has moved, which is rule 13. The proofs cover what the program works out, and don't rule out a crash. For every rule, these parts are only tested:
- reading the feed, the options and the fleet's file, and saving and restarting
- what the screen prints, and which key does what
- that the selection follows its row as the list changes, and that the suggestion, or the transfer that d and x act on, belongs to that row
- the distance between two places, and how a station's rates of pickups and returns move its forecast

1. **Time spent empty.** If a station has no bike to rent in either of two readings in a row, the time between them isn't counted as time watched for pickups, and the pickups already counted are kept. If it has none in the first, what happens there between them changes no rate of pickups, even one that another station or hour borrows. The same goes for docks and returns. Once an hour of the day has been watched for 30 minutes, its rate is its own trips divided by the time watched. The forecast is given the learned rates.
   *Only tested:* that every usable pair of readings is learned from, once and under the right hour; how much is borrowed, and that trips count toward the next hour however little time was watched; and that running out between two readings lowers no rate.
2. **Broken bikes and docks.** At every minute, a forecast's bikes and free docks together are no more than the working bikes and free docks that were counted, and exactly that many if the station is renting and taking returns. Given the same rates and van, the broken counts change no forecast.
3. **A transfer fits.** A suggested load, changed or not, fits its van, the source's working bikes and the destination's free working docks, both as last counted and as forecast for the van's call. The program's own load also leaves two bikes and two docks to spare in the forecast, from the call to the end of the hour.

   The two stations are different. The times are that van's, from its depot or its last stop, and it delivers within 45 minutes. The station that it's sent to help is open, and is forecast to be empty, or full, when the van calls or later. Accepting opens a transfer with that van, those stations and that load. Nothing is suggested or accepted from counts that are then over 10 minutes old by the feed's date, though a station's own report may be older.
   *Only tested:* that a transfer is found when one would help, and that the best van and partner are chosen.
4. **Nothing is promised twice.** No station is in two open transfers, which is also checked on each acceptance and when the saved data is read. A station that's in one isn't suggested for another. Once both stops are done, neither station is suggested from counts taken less than 5 minutes after the van was confirmed there.
   *Only tested:* that a confirmed stop waits those 5 minutes if its transfer is canceled or expires, and that the wait is long enough for a second load to fit beside the first, for vans that unload steadily in up to 10 minutes.
5. **An accepted transfer.** Each stop is in its station's forecast until it's confirmed or marked, or the transfer is canceled or an hour old, and not after that. It's there with its whole load, as far as the station has the bikes or the docks. No reading changes a load or an expiry, or undoes a confirmation or a mark. A station's counts can only confirm its own stop, and only once they've moved the van's way by two thirds of the load.

   Marking a transfer changes exactly one stop: the pickup if that isn't confirmed, and else the delivery. It marks nothing in a transfer that has ended or is an hour old. Accepting, canceling or marking one transfer leaves the others that are under way as they were.
   *Only tested:* which readings are compared, telling a van from light, steady riders, and that a van of 5 bikes or more which does its job is confirmed. Heavier traffic can hide a van, or pass for one.
6. **The ranking.** Every open station that's forecast to run out is listed, with the longest walk first. Its walk is the longest that a rider stranded there in the hour would take, to the nearest station that's forecast to have a bike, or a dock, at the minute when they set out.
   *Only tested:* the order of ties, the count of stranded riders, and the neighborhoods.
7. **Small loads.** No reading confirms either stop of a load of under 5 bikes.
8. **Silent stations.** A station is silent in a reading if its last report is over 60 minutes before that reading's date. Nothing is learned about it from two readings if it's silent in either. While it's silent, it's never suggested as the source for a station that lacks bikes, or the destination for one that lacks docks.
   *Only tested:* that it still gets a van for its own shortage.
9. **Free vans.** No van is in two open transfers, which is also checked on each acceptance and when the saved data is read. With a fleet, a suggestion names one of its vans that's on duty, has no open transfer and is listed with no bikes on board. No two vans that are read from a file have the same name.
   *Only tested:* which van is named when none is free.
10. **Bikes on board.** However a transfer ends, its van is listed as empty at the destination if the delivery was confirmed or marked, at the source with the whole load if only the pickup was, and otherwise as it was. Once a van is listed with bikes on board, only sending it home changes their number. A van that's listed as empty may still hold bikes, since two thirds of a load confirm a delivery, and so can riders.
    *Only tested:* that an empty van stays where it was left, and that its saved position is the station's.
11. **The load that's accepted.** The suggested load is the program's own, or else your number, cut to the most that fits. Accepting opens that load, and forgets your number.
    *Only tested:* which readings and moves of the selection keep your number, and which forget it. "The most that fits", here and in rule 12, also relies on no two stations having the same id.
12. **Changing a load.** Adding a bike, or taking one off, moves the load by exactly one, or not at all if that would take it under 1 or over the most that fits. It changes no van, station, time, forecast or accepted transfer, and with no suggestion it changes nothing.
13. **A selection that has moved.** If a reading, a new minute, the return to the top, or accepting, canceling or marking takes the selection off its row, that's noted, and no later reading or wait forgets it. The next attempt to accept, cancel, mark or change a load then changes no transfer, van or load. It never happens in the Vans list. The return to the top does nothing while your number is kept, or in the Transfers or Vans list.
    *Only tested:* what the message says, which keys let you carry on, and that no other press is held back.
14. **One van for a neighborhood.** While a transfer that brings what a neighborhood lacks to any of its stations is open, the neighborhood's row has such a transfer, and no suggestion. However that ends, the row has no suggestion from counts taken less than 5 minutes after that stop was confirmed or marked.
    *Only tested:* which stations make up a neighborhood, that it's offered a van again afterward, and that the Stations list still offers its other stations one.
15. **A station's own counts.** This is only tested, like the rest of reading the feed.

The learning is also tested against a plain model and the demo town's known demand, and the built program is run on 5,000 stations, with and without 50 vans. It hasn't been tried on a real system's feed, and HTTPS has only been tried by hand.
