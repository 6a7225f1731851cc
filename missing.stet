// Converts special codes such as 999 and N/A into typed reasons for absence, and chooses safe codes
// when writing to another convention.

pub module

import ./src/codebook
import ./src/column
import ./src/convention
import ./src/plan
import ./src/reason
import ./src/report
import ./src/shapes
import ./src/sharing
import ./src/tables

// What a cell means.
pub type Cell = reason.Cell
pub type Reason = reason.Reason

// Declaring a field, and reading it.
pub type Convention = convention.Convention
pub type Code = convention.Code
pub type Width = convention.Width
pub type NewCodes = convention.NewCodes
pub type DeclarationError = convention.DeclarationError

// Flagging values that look like codes.
pub type Suspect = convention.Suspect
pub type Clue = shapes.Clue

// Writing to another convention.
pub type Plan = plan.Plan
pub type Loss = plan.Loss
pub type Merges = plan.Merges
pub type Problem = plan.Problem
pub type BadCell = plan.BadCell

// Declaring a whole table, and checking it.
pub type Table = tables.Table
pub type Column = column.Column
pub type NamedCodes = sharing.NamedCodes
pub type RepeatedName = tables.RepeatedName
pub type Report = report.Report
pub type BadRow = report.BadRow
pub type ColumnReport = report.ColumnReport
pub type BadValue = report.BadValue
pub type Refusal = report.Refusal
pub type Collision = report.Collision

// Exporting a whole table.
pub type Export = tables.Export
pub type Codebook = codebook.Codebook
pub type ColumnCodes = codebook.ColumnCodes
pub type CodeEntry = codebook.CodeEntry
pub type Warning = codebook.Warning
pub type Cause = codebook.Cause

// Lists the reasons that occur in some cells, for a plan that needs no more codes than they do.
pub fn reasons_in(cells: [Cell]) -> List<Reason> {
  claim result == reason.reasons_in(cells)

  reason.reasons_in(cells)
}
