// The command line. The comments on `Options` and its fields are the text of `--help`.
import cli

// Combines NEM12 deliveries into one half-hourly file. Name every delivery, old and new.
pub data Options {
  deliveries: Deliveries,
  out: cli.File,           // the consolidated file to write
  billed: cli.File?,       // a CSV of meter,suffix,date,total; the days that have moved are printed
  queries: Bool,           // print the delivered lines of each doubtful day
  queries_out: cli.File?,  // save those lines in this file, in place of the last queries
  rulings: cli.File?,      // the queries, with reject or add in the column called ruling
} where not (queries and billed is not none), "--queries can't be used with --billed"

pub type Deliveries = List<cli.File> where it.size > 0

pub Options is cli.Cli {
  deliveries as "DELIVERY",
  out as "-o --out FILE",
  billed as "-b --billed FILE",
  queries_out as "--queries-out FILE",
  rulings as "--rulings FILE"
}
