// A slow model of fitting a page, which tries every way. It shares no code with what it checks.
import ../layouts { Item }
import ../page_size { PageSize }
import ../trims { Trim }

// Each way has a column and a length for each item.
pub fn every_fitting_way(items: [Item], size: PageSize) -> List<List<(Size, Trim)>> {
  var ways: List<List<(Size, Trim)>> = [[]]
  for next in items {
    var longer = List<List<(Size, Trim)>>()
    for way in ways {
      for column in (way.last()?.0 else 0)..size.columns {
        for trim in next.choices { longer.push(way + [(column, trim)]) }
      }
    }

    ways = longer.filter(way => depths(way, items, size).all(lines => lines <= size.depth))
  }

  ways
}

fn depths(way: [(Size, Trim)], items: [Item], size: PageSize) -> List<Int> {
  var lines: List<Int> = List.filled(size.columns, 0)
  for at, (column, trim) in way {
    goes_on = lines[column] > 0 and items[at - 1].section == items[at].section
    lines[column] += trim.lines + if goes_on { 1 } else { 2 }
  }

  lines
}
