# Notes

## Rules that must always hold
1. Time that a station spends empty is never taken as evidence that nobody wanted a bike. The same goes for a full station and docks.
2. Broken bikes and broken docks never count as available, now or in a forecast.
3. A suggested load, changed or not, fits the van that it names, and the source's supply and the destination's free docks at the times when that van would call.
4. The same bikes or docks are never promised to two transfers.
5. Each stop of an accepted transfer is in the forecast until the counts confirm it, the dispatcher marks it, or the transfer is canceled or expires, and not after. One press of d changes one stop at most.
6. The longer a stranded rider's walk, the higher the station ranks, and nobody is sent to a station that will have run out too.
7. The counts never confirm a load of under 5 bikes, and while it's under way its details say that its stops must be marked by hand.
8. A station is silent in a reading if its own last report is over 60 minutes before that reading's date. It's then never another station's partner, and nothing is learned about it from two readings if it's silent in either.
9. A van never has two open transfers, and only a free van is suggested: one that's on duty, has no open transfer and has no bikes on board.
10. Bikes left on board are never forgotten until the dispatcher presses h.
11. +, = and - change only the suggested load: never the van, the stations, the times, a forecast or a transfer that's already accepted. Accepting opens exactly the load that the screen shows.
12. After the selection leaves a row without the dispatcher moving it, no single press changes a transfer, a van or a load.
13. A neighborhood is offered no second van while its transfer is open, or during the wait after its stop.
14. A station is never shown with another station's counts.

## Other rules
**The feed**
- The feed is read every 30 seconds. If it fails, or has no station that can be used, the last counts stay, with a warning.
- Counts over 10 minutes old are still shown, with a warning, but no transfer is suggested or accepted from them. Counts dated over 5 minutes ahead of the clock are refused, or dropped if the clock is set back that far.
- A station is left out, and counted in the heading, if its entry is faulty, it has no dock count or it hasn't reported for a day. One that isn't installed is ignored, unless it shares its id.
- Entries for one id differ if any field does, even one that isn't read, and even if an entry is faulty. The heading counts as many stations for that id as the file with more differing entries has.
- A station that gives no usable time for its last report isn't silent. A silent one's details, and any suggestion that stops there, say how long it had been silent at the latest reading's date, in whole minutes.
- A station that isn't renting offers no bikes, and isn't listed as empty, since no van could help. The same goes for one that isn't taking returns. No van is sent to a station that isn't renting, even if it's full.
- A reading with no working bike and no free dock is taken as a shutdown. It teaches nothing about that station, and confirms no van there.

**Learning**
- Weekdays and weekends are learned apart. Evidence is halved each time an hour of the day has been watched for ten hours in all.
- Only the net change between readings is seen, so a pickup and a return in the same interval cancel out. A bike that's marked as broken or repaired isn't a trip, if the feed counts broken bikes. If it doesn't, that looks like a rider or a van.
- When a station runs out between two readings, the trips count and the time doesn't.
- Nothing is learned across a gap of over 10 minutes, or at a transfer's station until 5 minutes after the van is confirmed there, even if the transfer ends meanwhile. If it ends unconfirmed, learning starts again from the next reading.
- An hour with under 30 minutes of evidence borrows from the station's hour before, and then from the whole city. If one of those has less time than is wanted, or none, all its trips count. With under 10 minutes even so, the rate is unknown and the station is projected level.

**The outlook**
- It's worked out again at each reading and each minute, and takes the latest counts for the present ones.
- Forecasts are averages, so a busy station whose pickups and returns balance isn't flagged, though it may run out by chance.
- The ranking is by one rider's walk, so a remote, quiet station outranks a busy one with a shorter walk. The number of riders breaks ties.
- Walks are straight lines. Having nowhere to go ranks above any walk.
- A neighborhood is a station and all the others within 400 m. It's formed around the first station to be cut off, whose name and walk it takes, and then around the next that's in none yet. So a long chain of cut-off stations is several neighborhoods, which may overlap.

**Transfers**
- Any van loads in 5 minutes and drives on at 15 km/h, with each drive rounded up to whole minutes. A transfer is only suggested if it would arrive within 45 minutes, and while it's still needed.
- The load aims to cover the stranded riders and leave the station half full. Its two spare bikes and docks have to last from the van's call to the end of the hour. The van and partner that move the most bikes per minute until delivery win, counting double if the partner has the opposite shortage at that van's pickup or later. A tie goes to the van that's earlier in the file, and then to the partner that's earlier in the feed.
- A station isn't offered again until 5 minutes after a van is confirmed there.
- A neighborhood's transfer is one that delivers to any of its stations if it lacks bikes, or collects from any if it lacks docks. Its row shows the oldest that's open, and then waits as that stop's station does. In the Stations list, its other stations are offered vans of their own.
- The counts confirm each end by itself, when its count moves by two thirds of the load within about 10 minutes, beyond what riders would plausibly do. That's measured from the last reading before those minutes to the first one after, however slow the feed is. Until it's confirmed the whole load stays in the forecast, so a half-loaded van is briefly counted twice. Where the rates are unknown, no riders are allowed for.
- A van doesn't deliver before it collects. Bikes that reach the destination before the pickup is due can only count as the delivery once the pickup is confirmed or marked. They're put down to riders if the source was read then, or later, with its pickup still awaited. One reading can confirm both ends.
- d acts on the transfer that x would cancel. It works for any load, and while the feed is down or old, but not once the transfer has ended or its hour is up.
- A marked stop is treated as one that the counts confirmed when the key was pressed, so it's final, and its station waits the same 5 minutes. The key changes no count.
- An ended transfer is listed for two hours.

**Changing a load**
- The keys count from the load that's shown, even if that has been cut. A press past either end changes no number, and + says that no more would fit. The dispatcher's number isn't saved. It's kept even while it equals the program's own, and when its row changes rank or is selected again.

**The fleet**
- A name's characters are counted as a person sees them. Names are compared exactly, so Blue and blue are two vans. A van holds 1 to 1,000,000 bikes, as with `--van`.
- A van starts at its depot, empty and on duty. However its transfer ends, it's then at the destination and empty if the delivery was confirmed or marked, at the source with the whole load if only the pickup was, and otherwise where it was before. Until then, it's listed where it set out from.
- A van's stop keeps the name and the place that the station had when the transfer was accepted, even if the station moves or leaves the feed.
- h leaves a van on duty or off, as it was. Both h and o work while the feed is down.
- "No van is free" takes the place of "No transfer would fit", and of no other message. It names the van in this run's file whose unconfirmed delivery is due first, even if that's late or the van is off duty.
- Vans are known by name. Sizes and depots come from the file, so a van that's at its depot moves with it. One that's left out of a run keeps its place, load and duty, and its transfer goes on, still under its name.
- A transfer that was accepted without a fleet has no van, and keeps none busy.

**The screen and the saved data**
- The press that says that the selection has moved is due however long ago it moved, even if the list is empty or the row has come back. A row that appears in an empty list is no such move.
- The chart shows the working bikes that a station holds, even if it's closed. The map marks a station as closed if it isn't offering what the selected row lacks.
- In the demo, the van keeps to its times, and stops when its transfer ends. So one that's canceled or marked as delivered with bikes on board takes them out of the town.
- Transfers, and the vans' places, loads and duty, are saved as they change, and learning every 5 minutes and on exit. Only one copy can use a data folder at a time. A damaged file stops the program, and is never overwritten.
