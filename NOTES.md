# Notes

## Open questions about the spec
- **Where do the counts come from?** The spec doesn't say. The program reads GBFS, which most bike share systems publish.
- **Is the ranking by one rider's walk, or by all the walking added up?** It's by one rider's walk, as the spec's first line reads. So a remote, quiet station outranks a busy one with a shorter walk. The number of riders is shown, and breaks ties.
- **What is a neighborhood?** Feeds don't name any, so it's a station and all the others within 400 m, about five minutes on foot.
- **Can a van deliver before it collects, from bikes that it already carries?** It's taken not to. So bikes that reach the destination before the pickup is due, while the source's counts still have the load, are put down to riders, and the delivery stays in the forecast. The same happens if the source's entry in the feed lags that far behind.

## Rules that must always hold
1. Time that a station spends empty is never taken as evidence that nobody wanted a bike. The same goes for a full station and docks.
2. Broken bikes and broken docks never count as available, now or in a forecast.
3. A suggested transfer fits the van, the source's supply and the destination's free docks.
4. The same bikes or docks are never promised to two transfers.
5. An accepted transfer is in the forecast until the counts confirm it or it expires, and isn't after that.
6. The longer a stranded rider's walk, the higher the station ranks, and nobody is sent to a station that will have run out too.

## Other rules
**The feed**
- It's read every 30 seconds, and its list of stations every 10 minutes. If it fails, the last counts stay, with a warning.
- Counts over 10 minutes old are still shown, with a warning, but no transfer is suggested from them. Counts dated over 5 minutes ahead of the clock are refused.
- A station is left out, and counted in the heading, if its entry is faulty, it has no dock count or it hasn't reported for a day. One that isn't installed is ignored.
- A station that isn't renting offers no bikes, and isn't listed as empty, since no van could help. The same goes for one that isn't taking returns.

**Learning**
- Weekdays and weekends are learned apart. Evidence is halved each time an hour of the day has been watched for ten hours in all.
- Only the net change between readings is seen, so a pickup and a return in the same interval cancel out. A bike that's marked as broken or repaired isn't a trip.
- When a station runs out between two readings, the trips count and the time doesn't. That errs toward more demand, most of all on a feed that seldom updates.
- Nothing is learned across a gap of over 10 minutes, or at a transfer's station until 5 minutes after the van is confirmed there, even if the transfer ends meanwhile. A van that wasn't accepted here is taken for riders.
- An hour with under 30 minutes of evidence borrows from the station's hour before, and then from the whole city. With under 10 minutes even so, the rate is unknown and the station is projected level.

**The outlook**
- Forecasts are averages, so a busy station whose pickups and returns balance isn't flagged, though it may run out by chance.
- Walks are straight lines. Having nowhere to go ranks above any walk.
- Stations that are cut off within 400 m of each other are one neighborhood, named after the first to be cut off.

**Transfers**
- The van is taken to reach the source in 10 minutes, load in 5 and drive at 15 km/h. A transfer is only suggested if it would arrive within 45 minutes, and while it's still needed.
- The load aims to cover the stranded riders and leave the station half full. The partner that moves the most bikes per minute wins, counting double if it has the opposite shortage.
- A neighborhood isn't offered a second transfer while one is on its way. There's no limit on how many are open across the city.
- Each end is confirmed by itself, when its count moves by two thirds of the load within about 10 minutes, beyond what riders would plausibly do. That's measured from the last reading before those minutes to the first one after, however slow the feed is. Until it's confirmed the whole load stays in the forecast, so a half-loaded van is briefly counted twice. A small load at a busy station may never be confirmed.
- Bikes that reach the destination before the pickup is due can only count as the delivery once the pickup is confirmed. One reading can confirm both ends.
- A transfer expires an hour after it's accepted. Until then, a late van is expected at any moment. An ended transfer is listed for two hours.

**The screen and the saved data**
- The selection follows its row as the ranking changes, and goes back to the top after two minutes without a key.
- Transfers are saved as they change, and learning every 5 minutes and on exit. Only one copy can use a data folder at a time. A damaged file stops the program, and is never overwritten.
