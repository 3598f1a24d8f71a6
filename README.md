# consolidate

Combines repeated deliveries of interval meter data into one half-hourly file.
