// The command line. The comments on Options are its help.
import cli
import ./weight { Unit }

// Decodes GS1 barcode text from meat labels. With no SCAN, reads one from each line of input.
// Without --tally, any SCAN takes the place of the input.
// A tally takes each SCAN first and then its input, whose lines are numbered on from the SCANs.
// An empty SCAN takes a number too. If there's a SCAN and the input is a terminal, it isn't read.
// If a read fails, the exit code is 2 and there's no tally.
pub data Options {
  scans: List<Text>,  // a label's text, as the scanner sends it, or typed as (01)... (10)...
  tally: List<Unit>,  // add up the cases, for an invoice in this unit
}

// `tally` is a list so that a wrong unit is refused even if a later one takes its place.
pub Options is cli.Cli { scans as "SCAN", tally as "--tally UNIT" }

// The invoice's unit, or none if there's to be no tally.
pub fn Options.unit(self) -> Unit? { @tally.last() }
