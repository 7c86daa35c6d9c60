# Bike Dock Outlook

This is a terminal screen for the dispatcher of a bike share, who decides where the vans should move bikes. It follows the dock counts, learns each station's hourly pickups and returns, and forecasts every station an hour ahead. It lists the stations that will be empty or full, ranked by how far their riders would have to walk, and the neighborhoods that are about to lose every bike or free dock. Where a van could help, it suggests a *transfer*: one load of bikes, from a source to a destination.

## A first transfer
The demo is a made-up town at rush hour, where a minute passes every two seconds. It needs no feed, and saves nothing. Run it from this folder, in a terminal of at least 80 by 24:

    stet build
    tmp/main --demo

1. **See the shortage.** Press Space to pause while you read. The first row is selected, and the panel below the list explains it. These are some of the opening screen's lines. The numbers move with the town's clock.

          Walk Station                       Outlook         Bikes Docks Stranded Van
         934 m Allotments                    empty in 16 min     2     7        4

         Riders would walk up to 934 m for a bike, to Rope Works.
         Suggested: 5 bikes from Shipyard
                    by 08:00 to Allotments

2. **Accept the suggestion.** Press a. The screen says "Accepted #1: 5 bikes from Shipyard to Allotments." In a real town, you'd now tell the driver.
3. **Follow the van.** Press 3 for the list of transfers, and Space to let the clock run. Within a minute, the status goes from "pickup due" to "delivery due" and then to "confirmed", as the counts show the bikes leaving Shipyard and reaching Allotments.
4. Press q to quit.

Each stop of an accepted transfer is in the forecast until the counts confirm it or you mark it as done. A transfer also ends if you cancel it, and it expires after an hour.

## Following a real system
Run `tmp/main` with `--url` or `--folder` in place of `--demo`.

| Option | What it gives |
|-|-|
| `--url URL` | The address of a live feed in the General Bikeshare Feed Specification (GBFS), version 1 to 3. It's the one that `station_information.json` and `station_status.json` are under |
| `--folder DIR` | A folder that has those two files, which something else keeps fresh |
| `--data DIR` | Where to keep what's learned, the transfers and the state of the vans. It's `./data` by default, and each bike system needs its own |
| `--van BIKES` | How many bikes a van holds, which is 20 by default |
| `--fleet FILE` | A list of the real vans, in place of `--van` |

Hours follow this computer's time zone, so set `TZ` if the bikes are somewhere else. A new system has only its current counts to go on. Trends appear within minutes, and a rush is foreseen once it has been watched on an earlier day.

## The screen and its keys
*Walk* is the longest walk in the hour, to the nearest station that will then have a bike or a dock. *Stranded* is the riders who are expected to be turned away. A row is red if nothing is left within 400 m, and yellow if that will happen. The screen fits 80 by 24, and has a map from 120 columns. NOTES.md has the finer rules.

| Key | What it does |
|-|-|
| 1, 2, 3, 4, Left, Right | Shows the stations, the neighborhoods, the transfers or, with a fleet, the vans |
| Up, Down, Page Up, Page Down, Home, End | Selects a row, which is explained below the list |
| + or = | Adds a bike to the suggested load, if it would fit |
| - | Takes a bike off the suggested load, down to 1 |
| a | Accepts the suggested transfer, with the load that's shown |
| x | Cancels the selected row's transfer |
| d | Marks that transfer's pickup as done, or its delivery if the pickup is done already |
| o | Takes the selected van off duty, or puts it back on. Its open transfer goes on |
| h | Says that the selected van is empty and back at its depot, unless it has an open transfer |
| Space | Pauses the demo |
| q | Quits |

## Changing a load
If you know more than the forecast does, change the load before you accept it. The suggestion then says, for example, "13 bikes (was 10)". The program's own loads leave two bikes and two docks to spare. Yours may use those, but can't be more than the van holds, the source has or the destination can take. If your number stops fitting, the load is cut to the most that does, with a warning, until it fits again.

Your number stays through new readings and minutes. It's forgotten when you accept, when the selection moves to another row or list, or when the row has no suggestion, or one with another van or station.

## The selection
The selection follows its row as the ranking changes. After each two minutes without a key it goes back to the top, but never while your number for a load is kept, or in the Transfers or Vans list.

If it leaves a row without your moving it, because the row has gone or by that return to the top, your next press of a, d, x, +, = or - changes nothing. It only says that the selection has moved, and names the selected row. After that press, or any key that selects a row or a list, the keys work as usual. A row that only changes rank hasn't gone, but a neighborhood that takes another station's name counts as gone.

A press isn't held back when the row stays, since the row shows the transfer that the key acts on. A neighborhood with two vans shows them in turn, so x twice cancels both.

## A fleet
Without `--fleet`, there's always a van 10 minutes from the source. In a fleet's file, each line has a van's name of 1 to 12 characters, how many bikes it holds, and its depot's latitude and longitude. This runs the demo with three vans:

    echo "Blue, 20, 0.0090, 0.0211" > tmp/vans.txt
    echo "Red, 8, 0.0200, 0.0050" >> tmp/vans.txt
    echo "Green, 12, 0.0030, 0.0080" >> tmp/vans.txt
    tmp/main --demo --fleet tmp/vans.txt

Only a *free* van is suggested: one that's on duty, has no open transfer and has no bikes on board. It takes 2 minutes to set out, and drives straight to the source at 15 km/h. Afterward it waits at the destination. If its transfer is canceled or expires with only the pickup done, it's at the source with the load on board, until you press h. The Vans tab counts the free ones.

## Limits
- **Vans aren't tracked,** so the program knows only their last confirmed stops. A van that has driven elsewhere gets the wrong times, and one whose pickup was neither confirmed nor marked is taken to be empty. So a "free" van may still hold part or all of its load.
- **An accepted load isn't checked again,** and a late van is forecast to come at once.
- **Riders can hide a van of 5 bikes or more, or pass for one.** A station that closes, or comes back from silence, can pass for a van too. If the counts miss a stop, or the driver moves only part of the load, press d. A van that also takes broken bikes away may need d. The counts never confirm a load of under 5, so both its stops must be marked by hand.
- **A station that loses its connection is trusted for an hour,** since the feed can't tell it from a quiet one. After that it's *silent*: nothing is learned from it, and a van is only suggested there for its own shortage, with a warning. It's still forecast and walked to, until it's left out after a day. So a silent neighbor can hide a neighborhood.
- **Stations are known only by their ids.** If the feed's stations or its counts have differing entries for one id, every station with that id is left out, and counted in the heading. An entry that's only repeated unchanged is still one station. The list of stations is read every 10 minutes, so if the feed hands an id from one station to another, the old name and place stay until then.
- **A slow feed overstates the pickups of a mostly empty station,** in that hour and the next. The same goes for a mostly full one's returns. An hour whose bikes are always gone by the next reading can get a higher rate each day.
- **A van that wasn't accepted here, or a station that reopens, can be learned as riders.** A new system's first minutes can give false alarms.
- **From #1000 on, the Van column cuts the number short.** "No more bikes would fit" can stay after it has stopped being true.

## What's proved, and what's only tested
`stet prove` proves these rules for every input. They cover what the program works out, and don't rule out a crash.
- **Time spent empty doesn't count as time without riders.** If a station has no bike to rent in one or both of two readings in a row, the time between them isn't counted toward its rate of pickups. The same goes for docks and returns. The learning as a whole is only tested.
- **Broken bikes and docks aren't available.** A forecast never offers more bikes and free docks, together, than the working ones that were counted.
- **The longest walk comes first.** Every open station that's forecast to run out is listed, and its walk is to the nearest station that's forecast to have a bike, or a dock, when the rider sets out.
- **A suggested load fits,** even if you've changed it. It fits the van, the source's bikes and the destination's free docks, both as last counted and as forecast for the van's call. Nothing is accepted from counts that the feed dated over 10 minutes ago. Finding a transfer when one would help, and choosing the best, are only tested.
- **Nothing is promised twice.** No station or van is in two open transfers, and only a van that's listed as free is suggested. Once a van is listed with bikes on board, only sending it home empties it.
- **An accepted transfer has the suggestion's van, stations and load.** If you chose a number, that's the load, cut if need be so that it fits. Each stop is in the forecast until it's confirmed or marked, or the transfer is canceled or expires, and not after.
- **The counts confirm a stop only once they've moved the van's way by two thirds of the load,** and never for a load of under 5. That a real van is confirmed, and is told from riders, is only tested.
- **After the selection leaves a row by itself,** your next attempt to accept, cancel, mark or change a load changes no transfer, van or load.
- **A neighborhood's row offers no second van** while a transfer that brings what it lacks is open, or from counts taken less than 5 minutes after that stop was confirmed or marked. Which stations make up a neighborhood is only tested.

`stet test --scripts` runs the tests. These jobs are only tested, though the rules above depend on them:
- The program reads the feed, the options and the fleet's file, and saves its data from one run to the next.
- It measures distances, and turns the rates of pickups and returns into a forecast.
- The screen shows what was worked out, the selection follows its row, and each key acts on that row's suggestion or transfer.

The tests also run the built program on 5,000 stations, with and without 50 vans. It hasn't been tried on a real system's feed, and HTTPS has only been tried by hand.
