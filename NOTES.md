# Notes

## Open questions

SPEC.md is a short brief. These are the answers that the program takes today.

1. **Which file format?** The brief describes Australia's NEM12 without naming it, so that's what
   is read and written.
2. **Where do substitutes rank?** From best to worst: actual, final substitute, substitute,
   estimate, missing. So a later substitute doesn't replace an actual reading either, though some
   markets use one to withdraw a faulty reading.
3. **Should an estimate fill a half hour that's partly actual and partly missing?** It doesn't,
   since it would replace an actual reading. The half hour keeps the energy that was measured, and
   is marked as missing. A substitute for the whole half hour is taken.
4. **Is a meter that only ever sends finer intervals combined too?** Yes. The output is always
   half-hourly, so a day's shape doesn't depend on which other days were delivered.
5. **Is anything remembered between runs?** No. Each run is given all the deliveries. A
   consolidated file can't stand in for them, since it has lost the finer intervals and each
   interval's revision, so it's refused as a delivery.
6. **How are billed days known?** From a CSV file of the daily totals that were billed.

## Rules that must always hold

1. An estimate never replaces an actual reading, however recently it arrived.
2. Combining intervals keeps the exact watt-hours, and takes the worst quality among them.
3. Loading a delivery twice changes nothing, and neither does the order of the deliveries.
4. The quality records give every half hour of a day its own quality, with no gap or overlap.
5. A billed day is listed if its total has moved, by however little, and not otherwise.
6. A bad delivery or a crash never leaves a partly written file, and no input is overwritten.
