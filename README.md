# Bike Dock Outlook

A terminal screen for a bike share's dispatcher. It follows the dock counts, learns each station's hourly pickups and returns, and projects every station an hour ahead. Stations that will be empty or full are ranked by how far their riders would have to walk. It finds neighborhoods that are about to lose every bike or free dock, and suggests a van transfer. One that you accept is in the forecast until the counts confirm it or it expires.

## Running it

    stet build
    tmp/main --demo                                # a made-up town at rush hour
    tmp/main --url https://bikes.example/gbfs/en   # a live GBFS feed, version 1 to 3
    tmp/main --folder feed --van 12 --data north   # a feed that something else keeps fresh

The address or folder is the one that has `station_information.json` and `station_status.json`. `--van` is how many bikes the van holds, 20 by default. What's learned, and the transfers, are kept in `--data`, which is `./data` by default. Give each bike system a folder of its own. Hours follow this computer's time zone, so set `TZ` if the bikes are somewhere else.

A new system has only its current counts to go on. Trends appear within minutes, and a rush is foreseen once it has been watched on an earlier day.

| Key | What it does |
|-|-|
| 1, 2, 3, Left, Right | Shows the stations, the neighborhoods or the transfers |
| Up, Down, Page Up, Page Down, Home, End | Selects a row, which is explained below the list |
| a | Accepts the suggested transfer |
| x | Cancels the selected row's transfer |
| Space | Pauses the demo |
| q | Quits |

*Walk* is the longest walk in the hour, to the nearest station that will then have a bike or a dock. *Stranded* is the riders who are expected to be turned away. A row is red if nothing is left within 400 m, and yellow if that will happen. The screen fits 80 by 24, and has a map from 120 columns. NOTES.md has the finer rules.

## What's proved
- Time between two readings never counts as time in which nobody wanted a bike if either reading had none to rent. The same goes for docks. Turning that evidence into rates is only tested.
- No forecast offers more bikes or free docks than the station has working docks for. Reading the working and broken counts from the feed is only tested.
- A suggested transfer is between two different stations, and fits the van, the source's working bikes and the destination's free working docks. The forecast has two more of each to spare from the van's call to the end of the hour. That a transfer is found when one would help is only tested.
- No station is in two open transfers. That's checked again on each acceptance and when the saved data is read.
- Each end of an accepted transfer is offered to its station's forecast, with its whole load, until that end is confirmed, or the transfer is canceled or an hour old. Adding it to the forecast, and telling a van from riders, are only tested.
- The stations are listed with the longest walk first. Working out each walk is only tested, against a minute-by-minute model.

The neighborhoods, the screen, the feed and saving are only tested. The learning is also tested against the demo town's known demand, and the built program is run on 5,000 stations. It hasn't been tried on a real system's feed, or over HTTPS.
