// Tells a row that has a sample from one that has no reading.
import csv
import /share/track { Chainage, Reading }

// `readings` has the gauge and the cant, or is none if either is empty or NaN.
pub data Row { chainage: Chainage, readings: (Reading, Reading)? }

data WholeRow is csv.Csv { chainage_m: Chainage, gauge_mm: Reading, cant_mm: Reading }

// These are for a row that isn't whole. The last three each read one cell, and ignore the others.
data CellTexts is csv.Csv { chainage_m: Text, gauge_mm: Text, cant_mm: Text }
data ChainageCell is csv.Csv { chainage_m: Chainage }
data GaugeCell is csv.Csv { gauge_mm: Reading }
data CantCell is csv.Csv { cant_mm: Reading }

// Decodes the reader's current row.
pub fn decode(rows: csv.LineReader) -> Row {
  // A row's readings are the ones that the library decoded, and it has none only if a cell is
  // blank.
  claim if succeeds {
    if result.readings is some((gauge, cant)) {
      any csv.LineReader.decode<WholeRow>(_, _) returned cells {
        cells == WholeRow { chainage_m: result.chainage, gauge_mm: gauge, cant_mm: cant }
      }
    } else {
      not (csv.LineReader.decode<WholeRow>(_, _) returned _)
        and any csv.LineReader.decode<CellTexts>(_, _) returned cells {
          [cells.gauge_mm, cells.cant_mm].any(
            cell => cell == "" or cell.equals_no_case_ascii("nan")
          )
        }
    }
  }

  options = csv.RecordOptions { trim_cells: true }
  whole = rows.decode<WholeRow>(options) catch problem {
    texts = rows.decode<CellTexts>(options) catch _ { fail problem }
    if not is_blank(texts.gauge_mm) and not is_blank(texts.cant_mm) { fail problem }

    // The other cells still have to be good.
    chainage = rows.decode<ChainageCell>(options).chainage_m
    if not is_blank(texts.gauge_mm) { _ = rows.decode<GaugeCell>(options) }
    if not is_blank(texts.cant_mm) { _ = rows.decode<CantCell>(options) }
    return Row { chainage, readings: none }
  }

  Row { chainage: whole.chainage_m, readings: (whole.gauge_mm, whole.cant_mm) }
}

fn is_blank(cell: Str) -> Bool { cell.is_empty() or cell.equals_no_case_ascii("nan") }
