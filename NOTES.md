# Notes

## Open questions about the spec
- **Where do the counts come from?** The spec doesn't say. The program reads GBFS, which most bike share systems publish.
- **Is the ranking by one rider's walk, or by all the walking added up?** It's by one rider's walk, as the spec's first line reads. So a remote, quiet station outranks a busy one with a shorter walk. The number of riders is shown, and breaks ties.
- **What is a neighborhood?** Feeds don't name any, so it's a station and all the others within 400 m, about five minutes on foot.

## Rules that must always hold
1. Time that a station spends empty is never taken as evidence that nobody wanted a bike. The same goes for a full station and docks.
2. Broken bikes and broken docks never count as available, now or in a forecast.
3. A suggested transfer fits the van, the source's supply and the destination's free docks.
4. The same bikes or docks are never promised to two transfers.
5. An accepted transfer is in the forecast until the counts confirm it or it expires, and isn't after that.
6. The longer a stranded rider's walk, the higher the station ranks, and nobody is sent to a station that will have run out too.
